// Generates selectors as trees, and works out their gains by the plain words of the rule. It shares
// nothing with the library.

import classmerge { Rename, merge }
import ./helpers { row }

type Class = a | b | c | d

// Each class's new name, by its position. One that keeps its name has no row.
type Table = [Class; 4]

// `word` is anything that a merge leaves alone. A `list` is a pseudo-class with its name.
type Simple = class(Class) | parent | word(Text) | list(Text, List<Selector>)

// Each compound is a descendant of the one before.
data Selector { compounds: List<List<Simple>> }

type Shape =
  | single
  | compound
  | descendant
  | either
  | either_weightless
  | uneven
  | negated
  | with_parent
  | parent_or
  | not_parent

fn one(take simple: Simple) -> Selector { Selector { compounds: [[simple]] } }

fn Shape.selector(self, first: Class, second: Class) -> Selector {
  (x, y) = (Simple.class(first), Simple.class(second))
  match self {
    :single => one(x)
    :compound => Selector { compounds: [[x, y]] }
    :descendant => Selector { compounds: [[x], [y]] }
    :either => one(:list("is", [one(x), one(y)]))
    :either_weightless => one(:list("where", [one(x), one(y), one(:word("p"))]))
    :uneven => one(:list("is", [one(x), Selector { compounds: [[y], [:word("p")]] }]))
    :negated => Selector { compounds: [[x, :list("not", [one(y)])]] }
    :with_parent => Selector { compounds: [[:parent, x]] }
    :parent_or => one(:list("is", [one(:parent), one(x)]))
    :not_parent => Selector { compounds: [[x, :list("not", [one(:parent)])]] }
  }
}

fn written(list: [Selector]) -> Text {
  list
    .map(selector => {
      selector.compounds
        .map(
          simples => simples
            .map(simple => match simple {
              :class(class) => ".{class.name}"
              :parent => "&"
              :word(text) => text
              :list(name, inner) => ":{name}({written(inner)})"
            })
            .join("")
        )
        .join(" ")
    })
    .join(", ")
}

// Lists the classes and the `&`s in some selectors, each with whether it's inside `:not()`.
fn leaves(list: [Selector], is_negated: Bool = false) -> List<(Simple, Bool)> {
  var found = List<(Simple, Bool)>()
  for simple in list.flat_map(selector => selector.compounds.join([])) {
    match simple {
      :list(name, inner) => found.append(leaves(inner, is_negated or name == "not"))
      :class(_) | :parent => found.push((simple, is_negated))
      :word(_) => {}
    }
  }

  found
}

// Puts `parent` in place of each `&`.
fn Selector.with(self, parent: Simple) -> Selector {
  Selector {
    compounds: @compounds.map(simples => simples.map(simple => match simple {
      :parent => parent
      :list(name, inner) => Simple.list(name, inner.map(it => it.with(parent)))
      :class(_) | :word(_) => simple
    })),
  }
}

fn Selector.nested_in(self, parent: Simple?) -> Selector {
  outer = parent else return @with(:word("&"))
  if leaves([self]).any(leaf => leaf.0 == :parent) { return @with(outer) }
  Selector { compounds: [[outer]] + @compounds }
}

// What to write for each class, or none to set aside the alternatives that need it.
type Names = List<Class?>

// Spells all that a selector asks of its last element, so that identical ones are equal.
fn Selector.parts(self, names: Names) -> List<Text>? {
  var parts = List<Text>()
  for at, simples in @compounds {
    if at > 0 { parts = ["under({parts.sorted().join(" ")})"] }
    for simple in simples {
      match simple {
        :class(class) => parts.push(".{(try names[Int(class)]).name}")
        :parent => panic("it's been written out")
        :word(text) => parts.push(text)
        :list(name, inner) => {
          left = try alternatives(inner, names)
          parts.append(if name == "is" and left.size == 1 { left[0] } else { ["{name}{left}"] })
        }
      }
    }
  }

  parts.sorted()
}

fn alternatives(list: [Selector], names: Names) -> List<List<Text>>? {
  left = Set.of(list.filter_map(selector => selector.parts(names))).keys().sorted()
  if left.is_empty() { none } else { left }
}

// `sets` has a word for each group of longhands that these properties can't tell apart.
table Property | written: Str | sets: Str {
  gap          | "gap"        | "row column"
  row_gap      | "row-gap"    | "row"
  column_gap   | "column-gap" | "column"
  everything   | "all"        | "row column others"
  custom       | "--x"        | "custom"
}

data Declaration { property: Property, is_important: Bool }
type Declarations = List<Declaration> where 1 <= it.size <= 2

// `start` says which of a rule's classes a level begins with.
type Kind = style | scope | limited_scope
type Position = Int where 0 <= it < 3
data Level { kind: Kind, shape: Shape, start: Position }
type Levels = List<Level> where 1 <= it.size <= 3

// `lists` says which levels have a second selector.
data Rule {
  differs: Bool,
  classes: [Class; 3],
  lists: [Bool; 3],
  is_for_print: Bool,
  declarations: Declarations,
}

// The rules share their levels, apart from the innermost's shape, so many of them meet.
data Sheet { levels: Levels, other_shape: Shape, rules: [Rule; 10] }

data Prelude { is_scope: Bool, list: List<Selector>, limit: List<Selector> }

fn Sheet.preludes(self, rule: Rule) -> List<Prelude> {
  List.filled_by(@levels.size, depth => {
    Level { kind, shape, start } = @levels[depth]
    own_shape = if rule.differs and depth == @levels.size - 1 { @other_shape } else { shape }
    classes = List.filled_by(3, at => rule.classes[(start + at) % 3])
    count = if rule.lists[depth] { 2 } else { 1 }
    Prelude {
      is_scope: kind is :scope | :limited_scope,
      list: List.filled_by(count, at => own_shape.selector(classes[at], classes[at + 1])),
      limit: if kind == :limited_scope { [one(:class(classes[2]))] } else { [] },
    }
  })
}

fn Prelude.written(self) -> Text {
  if not @is_scope { return written(@list) }
  "@scope ({written(@list)})" + if @limit.is_empty() { "" } else { " to ({written(@limit)})" }
}

// Each declaration begins a line, and nothing else does.
fn Sheet.written(self) -> Text {
  var css = ""
  for rule in @rules {
    var around = @preludes(rule).map(prelude => prelude.written())
    if rule.is_for_print { around.insert(1, "@media print") }
    css.add(around.join(`{`) + `{`)
    for Declaration { property, is_important } in rule.declarations {
      css.add("\n{property.written}: unset{if is_important { "!important" } else { "" }};")
    }

    css.add(`}`.repeat(around.size))
  }

  css
}

// One selector of a rule. `lists` has each scope's root and limit, and then the selector itself,
// with every `&` written out. A limit is written as the `:not()` that it amounts to.
data Flat { written: Text, is_for_print: Bool, lists: List<List<Selector>> }

fn Sheet.flat(self, rule: Rule) -> List<Flat> {
  var scopes = List<List<Selector>>(), parent: Simple? = none, own = List<(Text, Selector)>()
  for prelude in @preludes(rule) {
    list = prelude.list.map(selector => selector.nested_in(parent))
    if prelude.is_scope {
      scopes.push(list)
      if not prelude.limit.is_empty() { scopes.push([one(:list("not", prelude.limit))]) }
      parent = :word("&")
      own = [(prelude.written(), one(:word("&")))]
    } else {
      parent = :list("is", list)
      own = List.filled_by(list.size, at => (written([prelude.list[at]]), list[at]))
    }
  }

  own.map(it => Flat { written: it.0, is_for_print: rule.is_for_print, lists: scopes + [[it.1]] })
}

fn Flat.spelled(self, names: Names) -> (Bool, List<List<List<Text>>?>) {
  (@is_for_print, @lists.map(list => alternatives(list, names)))
}

// One group of longhands that a declaration sets for one selector. `position` is the selector's.
data Setting { line: Size, position: Size, selector: Flat, is_important: Bool, group: Text }

fn Sheet.settings(self) -> List<Setting> {
  var settings = List<Setting>(), line = 1
  for rule in @rules {
    for Declaration { property, is_important } in rule.declarations {
      line += 1
      for position, selector in @flat(rule) {
        for group in property.sets.words() {
          settings.push(Setting { line, position, selector, is_important, group })
        }
      }
    }
  }

  settings
}

fn Sheet.families(self, renames: Table) -> List<List<Class>> {
  preludes = @rules.flat_map(rule => @preludes(rule))
  in_text = leaves(preludes.flat_map(it => it.list + it.limit)).map(leaf => leaf.0)
  Class.all
    .filter(class => renames[Int(class)] != class or in_text.has(:class(class)))
    .group_by(class => renames[Int(class)])
    .values()
    .filter(family => family.size > 1)
}

// `rivals` are the settings of the winner's longhand for its merged selector.
fn gainers(winner: Flat, rivals: [Setting], family: [Class]) -> List<Class> {
  named = leaves(winner.lists.join([])).filter(it => it.0 is :class(class) and family.has(class))
  if named.is_empty() or named.any(leaf => leaf.1) { return [] }

  family.filter(member => {
    form = winner.spelled(Class.all.map(it => some(if family.has(it) { member } else { it })))
    alone = Class.all.map(it => if family.has(it) and it != member { none } else { some(it) })
    not rivals.any(rival => rival.selector.spelled(alone) == form)
  })
}

// For each gain, the declaration's line, the selector as it's written, and the members.
fn Sheet.expected_gains(self, renames: Table) -> List<(Size, Text, List<Text>)> {
  (families, merged) = (@families(renames), renames.map(class => some(class)))
  var gains = Map<(Size, Size, Text), Set<Text>>()
  for _, rivals in @settings().group_by(it => (it.selector.spelled(merged), it.group)) {
    winner = rivals.sorted_by(it => (not it.is_important, -it.line, it.position))[0]
    for member in families.flat_map(family => gainers(winner.selector, rivals, family)) {
      key = (winner.line, winner.position, winner.selector.written)
      gains.get_or_insert(key, Set()).add(member.name)
    }
  }

  gains.keys().sorted().map(key => (key.0, key.2, gains[key].keys().sorted()))
}

fn rows_of(renames: Table) -> List<Rename> {
  Class.all
    .filter(class => renames[Int(class)] != class)
    .map(class => row(class.name, renames[Int(class)].name))
}

test "the gains are exactly those that the rule gives" (sheet: Sheet, drawn: Table) {
  // A table that's drawn seldom has two families.
  tables: List<Table> = [drawn, [:b, :b, :d, :d], [:b, :a, :a, :b]]
  for renames in tables {
    merged = merge(sheet.written(), rows_of(renames))
    expect merged.unparsed == []
    expect merged.gains.map(it => (it.winner.location.line, it.winner.selector, it.members))
      == sheet.expected_gains(renames)
  }
}

test "a member gains nothing if the stylesheet has a copy that's written just for it" (
  sheet: Sheet,
  renames: Table,
) {
  css = sheet.written()
  for family in sheet.families(renames) {
    for member in family {
      var own = copy css
      for other in family { own = own.replace(".{other.name}", ".{member.name}") }
      gains = merge(own + css, rows_of(renames)).gains + merge(css + own, rows_of(renames)).gains
      expect gains.filter(gain => gain.members.has(member.name)) == []
    }
  }
}

// The classes of an element's ancestors, and then its own. No element is a `p`.
type Lineage = [List<Class>]

fn Selector.matches(self, lineage: Lineage, renames: Table) -> Bool {
  classes = lineage[lineage.size - 1].map(class => renames[Int(class)])
  is_match = @compounds[@compounds.size - 1].all(simple => match simple {
    :class(class) => classes.has(renames[Int(class)])
    :list(name, inner) => inner.any(it => it.matches(lineage, renames)) != (name == "not")
    :parent | :word(_) => false
  })

  if not is_match or @compounds.size == 1 { return is_match }

  rest = Selector { compounds: @compounds[..@compounds.size - 1] }
  List.filled_by(lineage.size - 1, at => rest.matches(lineage[..at + 1], renames)).has(true)
}

// This goes by what selectors match, and knows nothing of forms.
test "no element with just one member in its lineage gets a new property without a report" (
  drawn: Sheet,
  lineages: [[(Bool, Bool); 3]; 6],
) {
  (unchanged, renames): (Table, Table) = ([:a, :b, :c, :d], [:c, :c, :c, :d])
  sheet = Sheet { ..drawn, levels: drawn.levels.map(level => Level { ..level, kind: :style }) }
  merged = merge(sheet.written(), rows_of(renames))
  if not merged.exclusions.is_empty() { return }

  for member in [Class.a, Class.b] {
    for flags in lineages {
      lineage = flags.map(it => [member, :d].filter(class => if class == :d { it.1 } else { it.0 }))
      for _, rivals in sheet.settings().group_by(it => (it.selector.is_for_print, it.group)) {
        after = rivals.filter(it => it.selector.lists[0][0].matches(lineage, renames))
        had_it = rivals.any(it => it.selector.lists[0][0].matches(lineage, unchanged))
        expect had_it or after.is_empty() or merged.gains.any(gain => {
          gain.members.has(member.name) and after.any(it => it.line == gain.winner.location.line)
        })
      }
    }
  }
}
