// Generates the structure of a stylesheet whose style rules aren't nested, and writes it out. The
// new text and the conflicts that are expected come from the structure, so they need no parser and
// share nothing with the library.

import classmerge { Rename, merge }
import ./helpers { row }

table Class | plain: Str | written: Str | escaped: Str {
  btn       | "btn"      | "btn"        | `\62 tn`
  longer    | "btn-x"    | "btn-x"      | `btn-\78 `
  odd       | "2:é"      | `\32 \:é`    | `\000032\3a\é`
}

// `%` stands for a class's name. Shapes have the same `meaning` if they're identical selectors.
table Shape   | pattern: Str            | meaning: Int {
  bare        | ".%"                    | 0
  universal   | "*.%/* .btn */"         | 0
  hover       | ".%:hover"              | 1
  hover_first | ":HOVER.%"              | 1
  negated     | "[x='.btn'] > :not(.%)" | 2
}

table Wrapper   | opening: Str                           | closing: Str | meaning: Int {
  top           | ""                                     | ""           | 0
  commented     | `/* @media print { */`                 | `/* } */`    | 0
  print         | `@media print{`                        | `}`          | 1
  both          | `@media print { @supports (x: .btn) {` | `} }`        | 2
  both_reversed | `@supports (x:.btn) { @MEDIA PRINT {`  | `}}`         | 2
}

// Each row is one value, and the last two only just differ.
table Value  | short: Str      | long: Str {
  red        | "red"           | `r\65 d`
  red_in_hex | "#f00"          | "#FF0000ff"
  shadow     | "0 .5em #0008"  | "-0.0rem +5e-1EM #00000088"
  percent    | "0% .5em #0008" | "0.0% 0.50em #00000088"
}

// Both take lengths.
type Property = background | mask
data Declaration { property: Property, value: Value, is_long: Bool, is_important: Bool }
data Selector { class: Class, shape: Shape, is_escaped: Bool }
type Selectors = List<Selector> where 1 <= it.size <= 3
type Declarations = List<Declaration> where 1 <= it.size <= 3
data Rule { wrapper: Wrapper, selectors: Selectors, declarations: Declarations }

// Each class's new name, by its position.
type Table = [Class; 3]
const unchanged: Table = [:btn, :longer, :odd]

fn rows_of(renames: Table) -> List<Rename> {
  Class.all.map(class => row(class.plain, renames[Int(class)].plain))
}

fn write_selector(selector: Selector, renames: Table) -> Text {
  class = renames[Int(selector.class)]
  keeps_escapes = selector.is_escaped and class == selector.class
  selector.shape.pattern.replace("%", if keeps_escapes { class.escaped } else { class.written })
}

fn Declaration.written(self) -> Text {
  "{@property.name}: {if @is_long { @value.long } else { @value.short }}"
}

const broken_rule = `.btn, .btn-x..y { color: green !important }`

// Each declaration begins a line, and nothing else does. Each rule is followed by a broken one.
fn write(rules: [Rule], renames: Table) -> Text {
  var css = ""
  for rule in rules {
    css.add(rule.wrapper.opening)
    css.add(rule.selectors.map(selector => write_selector(selector, renames)).join(" ,") + `{`)
    for declaration in rule.declarations {
      importance = if declaration.is_important { "!important" } else { "" }
      css.add("\n{declaration.written()}{importance};")
    }

    css.add(`}` + broken_rule + rule.wrapper.closing)
  }

  css
}

// A declaration for one selector. Settings compete if they have the same `arena`.
data Setting {
  arena: (Int, Int, Class, Property),
  class: Class,
  declaration: Declaration,
  line: Int,
}

fn settings_in(rules: [Rule], renames: Table) -> List<Setting> {
  var settings = List<Setting>(), line = 1
  for rule in rules {
    for declaration in rule.declarations {
      line += 1
      for Selector { class, shape, .. } in rule.selectors {
        arena = (rule.wrapper.meaning, shape.meaning, renames[Int(class)], declaration.property)
        settings.push(Setting { arena, class, declaration, line })
      }
    }
  }

  settings
}

fn cascaded(settings: [Setting]) -> Setting? {
  settings.last_where(setting => setting.declaration.is_important) else settings.last()
}

// For each class whose style changes: the winner's line, the loser's, and if importance decided.
fn expected_losses(rules: [Rule], renames: Table) -> List<(Int, Int, Bool)> {
  var losses = List<(Int, Int, Bool)>()
  for _, rivals in settings_in(rules, renames).group_by(setting => setting.arena) {
    after = cascaded(rivals) else continue
    for class in Class.all {
      before = cascaded(rivals.filter(setting => setting.class == class)) else continue
      by_importance = after.declaration.is_important and not before.declaration.is_important
      if before.declaration.value != after.declaration.value or by_importance {
        losses.push((after.line, before.line, by_importance))
      }
    }
  }

  losses.sorted()
}

test "the result is the same stylesheet, written with the new names" (
  rules: [Rule],
  renames: Table,
) {
  css = write(rules, unchanged)
  merged = merge(css, rows_of(renames))
  expect merged.css == write(rules, renames)
  expect merged.unparsed.size == rules.size
  expect merged.unparsed.all(part => css[part.location.start..part.location.end] == broken_rule)
}

fn reported_losses(css: Str, renames: Table) -> List<(Int, Int, Bool)> {
  var losses = List<(Int, Int, Bool)>()
  for conflict in merge(css, rows_of(renames)).conflicts {
    expect not conflict.losers.is_empty()
    for loser in conflict.losers {
      losses.push(
        (conflict.winner.location.line, loser.contender.location.line, loser.lost_by == :importance)
      )
    }
  }

  losses.sorted()
}

test "the conflicts are exactly the styles that change" (rules: [Rule], renames: Table) {
  expect reported_losses(write(rules, unchanged), renames) == expected_losses(rules, renames)
}

// Ways to write a declaration so that a browser drops it. `%` stands for its property and value.
table Flaw   | pattern: Str {
  starred    | "*%"
  stray_bang | "% !ie"
  nine       | `%\9`
  late_nine  | `% \9 `
  zero       | `%\0`
  slash      | `%\0/`
}

test "a declaration that a browser drops is located, and never wins, loses or hides a conflict" (
  rules: [Rule],
  renames: Table,
  dropped: [(Declaration, Flaw); 5],
) {
  var inserted = List<Text>()
  css = write(rules, unchanged)
    .lines()
    .map(line => {
      (kept, rest) = line.cut(';')
      after = rest else return "{line}"
      (declaration, flaw) = dropped[inserted.size % dropped.size]
      written = flaw.pattern.replace("%", declaration.written())
      inserted.push(written + if declaration.is_important { "!important;" } else { ";" })
      "{kept};{inserted[inserted.size - 1]}{after}"
    })
    .join("\n")

  parts = merge(css, rows_of(renames)).unparsed.filter(part => part.reason == :invalid_declaration)
  expect reported_losses(css, renames) == expected_losses(rules, renames)
  expect parts.map(part => "{css[part.location.start..part.location.end]}") == inserted
}
