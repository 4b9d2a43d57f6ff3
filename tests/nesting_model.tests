// Generates what each rule means, and then one of the ways to write that, flat or nested. The
// expected conflicts come from the meanings, so they share nothing with the library.

import classmerge { Conflict, merge }
import ./helpers { row }

type Class = a | b | c

// Each class's new name, by its position.
type Table = [Class; 3]
const unchanged: Table = [:a, :b, :c]

// The columns of these tables are ways to write one thing. `$1`, `$2` and `$3` stand for a rule's
// classes, and ` => ` nests what follows it.
table Shape  | flat: Str          | nested: Str                 | inverted: Str {
  single     | ".$1"              | ".$1 => &"                  | "* => .$1&"
  hover      | ".$1:hover"        | ".$1 => &:hover"            | ":hover => .$1&"
  compound   | ".$1.$2"           | ".$1 => &.$2"               | ".$2 => &.$1"
  descendant | ".$1 .$2"          | ".$1 => .$2"                | ".$2 => .$1 &"
  child      | ".$1>.$2"          | ".$1 => > .$2"              | ".$2 => .$1 > &"
  deep       | ".$1 + p.$2"       | ".$1 => + p => &.$2"        | "p => .$2& => .$1 + &"
  negated    | ":not(.$1, .$2)"   | "* => &:not(.$2, .$1, .$2)" | ".$1 => :not(&, .$2)"
  in_list    | ":is(.$1, #x) .$2" | ":is(#x, .$1) => .$2"       | "#x, .$1 => & .$2"
}

table Condition | short: Str                               | long: Str {
  always        | ""                                       | ""
  print         | "@media print"                           | "@MEDIA PRINT => @media print"
  wide          | "@container (width>1px)"                 | "@container (width > 1PX)"
  both          | "@media print => @container (width>1px)" | "@container (width>1px) => @media print"
}

table Layer | short: Str   | long: Str {
  unlayered | ""           | ""
  x         | "@layer x"   | `@LAYER \78`
  x_y       | "@layer x.y" | "@layer x => @layer y"
  y_x       | "@layer y.x" | "@layer y => @layer x"
  anonymous | "@layer"     | "@layer"
}

table Scope | pattern: Str {
  unscoped  | ""
  rooted    | "@scope (.$3)"
  limited   | "@scope (p) to (.$3)"
  double    | "@scope (.$3) => @scope (p)"
}

// `sets` has a word for each group of longhands that these properties can't tell apart.
table Property     | written: Str       | sets: Str {
  gap              | "gap"              | "row column"
  row_gap          | "row-gap"          | "row"
  column_gap       | "column-gap"       | "column"
  border_top       | "border-top"       | "top-color top-rest"
  border_color     | "border-color"     | "top-color other-colors"
  border_top_color | "border-top-color" | "top-color"
  everything       | "all"              | "row column top-color top-rest other-colors others"
  custom           | "--x"              | "custom"
}

type Value = inherit | unset
data Declaration { property: Property, value: Value, is_important: Bool }
type Declarations = List<Declaration> where it.size <= 3

// All that a rule applies to, apart from its classes.
data Place { shape: Shape, condition: Condition, layer: Layer, scope: Scope }
type Difference = shape(Shape) | condition(Condition) | layer(Layer) | scope(Scope)

type Nesting = flat | nested | inverted
type Depth = Int where 0 <= it <= 4
data Spelling { nesting: Nesting, is_long: Bool, condition_depth: Depth, layer_depth: Depth }
data Rule { differs: Bool, classes: [Class; 3], spelling: Spelling, declarations: Declarations }

// The rules are in two places that differ in one way, so many meet, and many only just miss.
data Sheet { place: Place, difference: Difference, rules: [Rule; 16] }

fn Sheet.place_of(self, rule: Rule) -> Place {
  if not rule.differs { return @place }

  match @difference {
    :shape(shape) => Place { ..@place, shape }
    :condition(condition) => Place { ..@place, condition }
    :layer(layer) => Place { ..@place, layer }
    :scope(scope) => Place { ..@place, scope }
  }
}

fn Rule.new_classes(self, renames: Table) -> List<Text> {
  @classes.map(class => "{renames[Int(class)].name}")
}

fn levels(pattern: Str) -> List<Text> {
  pattern.split_text(" => ").map(level => "{level}").filter(level => level != "")
}

// Returns what comes before each of a rule's braces, outermost first.
fn preludes(place: Place, rule: Rule, renames: Table) -> List<Text> {
  Spelling { nesting, is_long, condition_depth, layer_depth } = rule.spelling
  selector = match nesting {
    :flat => place.shape.flat
    // In a scope, only the outermost selector has to be under the root, so inverting changes it.
    :inverted if place.scope == :unscoped => place.shape.inverted
    :nested | :inverted => place.shape.nested
  }

  condition = levels(if is_long { place.condition.long } else { place.condition.short })
  layer = levels(if is_long { place.layer.long } else { place.layer.short })
  var written = levels(place.scope.pattern) + levels(selector)
  for (at_rules, depth) in [(condition, condition_depth), (layer, layer_depth)] {
    inner = written.split_off(min(depth, written.size))
    written.append(at_rules + inner)
  }

  names = rule.new_classes(renames)
  written.map(it => it.replace("$1", names[0]).replace("$2", names[1]).replace("$3", names[2]))
}

// Each declaration begins a line, and nothing else does.
fn Sheet.written(self, renames: Table) -> Text {
  var css = ""
  for rule in @rules {
    around = preludes(@place_of(rule), rule, renames)
    css.add(around.join(`{`) + `{`)
    for declaration in rule.declarations {
      importance = if declaration.is_important { " !important" } else { "" }
      css.add("\n{declaration.property.written}: {declaration.value.name}{importance};")
    }

    css.add(`}`.repeat(around.size))
  }

  css
}

// Rules have the same Meaning if their selectors are identical, under the same conditions.
data Meaning { place: Place, classes: List<Text>, scope_class: Text?, anonymous_layer: Size? }

fn Sheet.meaning(self, index: Size, renames: Table) -> Meaning {
  place = @place_of(@rules[index])
  names = @rules[index].new_classes(renames)
  classes: List<Text> = match place.shape {
    :single | :hover => names[..1]
    :compound | :negated => names[..2].sorted()
    :descendant | :child | :deep | :in_list => names[..2]
  }

  scope_class = if place.scope == :unscoped { none } else { some(names[2]) }
  anonymous_layer = if place.layer == :anonymous { some(index) } else { none }
  Meaning { place, classes, scope_class, anonymous_layer }
}

// One group of longhands that a declaration sets.
data Setting { rule: Size, line: Int, declaration: Declaration, group: Text }

fn Sheet.settings(self) -> List<Setting> {
  var settings = List<Setting>(), line = 1
  for index, rule in @rules {
    for declaration in rule.declarations {
      line += 1
      for group in declaration.property.sets.words() {
        settings.push(Setting { rule: index, line, declaration, group })
      }
    }
  }

  settings
}

fn cascaded(settings: [Setting]) -> Setting {
  last_important = settings.last_where(setting => setting.declaration.is_important)
  last_important else settings[settings.size - 1]
}

// Returns the property that sets just what all of `settings` do.
fn shared_property(settings: [Setting]) -> Property {
  groups = settings[0].declaration.property.sets.words().filter(group => {
    settings.all(setting => setting.declaration.property.sets.words().has(group))
  })

  Property.all.first_where(it => it.sets == groups.join(" ")) else panic("the table lacks a row")
}

// A contender's line, property, value and importance.
type Side = (Int, Text, Text, Bool)

data Report {
  winner: Side,
  losers: List<(Side, Text)>,
  property: Text,
  selector: Text,
  enclosing: List<Text>,
}

Report is Ordered

fn Setting.side(self) -> Side {
  (@line, @declaration.property.written, @declaration.value.name, @declaration.is_important)
}

fn Sheet.report(self, winner: Setting, losers: [Setting], renames: Table) -> Report {
  rule = @rules[winner.rule]
  var enclosing = preludes(@place_of(rule), rule, renames)
  innermost = enclosing.find_last_where(it => not it.starts_with("@")) else panic("no selector")
  selector = enclosing.remove(innermost)
  outcomes = losers.map(loser => {
    by_importance = winner.declaration.is_important and not loser.declaration.is_important
    (loser.side(), copy if by_importance { "importance" } else { "order" })
  })

  property = shared_property(losers + [winner]).written
  Report { winner: winner.side(), losers: outcomes, property, selector, enclosing }
}

// Runs the cascade before and after the merge, and reports each old selector whose style changes.
fn Sheet.expected_reports(self, renames: Table) -> List<Report> {
  var reports = List<Report>()
  for _, rivals in @settings().group_by(it => (@meaning(it.rule, renames), it.group)) {
    winner = cascaded(rivals)
    used_to_apply = rivals.group_by(it => @meaning(it.rule, unchanged)).values().map(cascaded)
    losers = used_to_apply.filter(it => it.declaration != winner.declaration)
    if not losers.is_empty() {
      reports.push_unique(@report(winner, losers.sorted_by(loser => loser.line), renames))
    }
  }

  reports.sorted()
}

fn side_of(contender: classmerge.Contender) -> Side {
  (contender.location.line, contender.property, contender.value, contender.is_important)
}

fn report_of(conflict: Conflict) -> Report {
  Report {
    winner: side_of(conflict.winner),
    losers: conflict.losers.map(loser => (side_of(loser.contender), "{loser.lost_by.name}")),
    property: conflict.property,
    selector: conflict.selector,
    enclosing: conflict.enclosing,
  }
}

test "nested rules, layers, scopes and shorthands conflict just where a style changes" (
  sheet: Sheet,
  renames: Table,
) {
  rows = Class.all.map(class => row(class.name, renames[Int(class)].name))
  merged = merge(sheet.written(unchanged), rows)
  expect merged.css == sheet.written(renames)
  expect merged.unparsed == []
  expect merged.conflicts.map(report_of).sorted() == sheet.expected_reports(renames)
  expect merged.conflicts.map(conflict => conflict.winner.location.start).is_sorted()
}
