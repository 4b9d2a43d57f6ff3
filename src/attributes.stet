// Finds the selectors on the `class` attribute whose matches a renaming changes.

import ./locations { Location, Locator }
import ./names
import ./renames { Rename }
import ./selectors { Comparison, Operator }
import ./tokens { Run, Tokens, group_end }

// A selector such as `[class^="btn-"]`, which was left as written, from its `[` to its `]`. The
// names are those of the first row that changes what it matches.
pub data AttributeSelector { location: Location, old_name: Text, new_name: Text }

// `brackets` has the index of each `[` in a selector.
pub fn affected(brackets: [Size], rows: [Rename], locator: Locator) -> List<AttributeSelector> {
  claim every report in result {
    any at in brackets { is_report_of(report, locator.tokens, at, rows) }
  }

  claim every at in brackets {
    if first_change(locator.tokens, at, rows) is not none {
      any report in result { is_report_of(report, locator.tokens, at, rows) }
    }
  }

  var found = List<AttributeSelector>()
  for at in brackets {
    row = first_change(locator.tokens, at, rows) else continue
    location = locator.locate(Run { start: at, end: locator.tokens.after(at) })
    found.push(AttributeSelector { location, old_name: row.old_name, new_name: row.new_name })
  }

  found
}

// The report runs from the bracket at `at` to the one that closes it, and has that selector's row.
pub spec fn is_report_of(
  report: AttributeSelector,
  tokens: Tokens,
  at: Int,
  rows: [Rename],
) -> Bool {
  0 <= at < tokens.items.size
    and report.location.start == tokens.items[at].start
    and tokens.items.get(group_end(tokens.items, at) - 1)?.end == report.location.end
    and first_change(tokens, at, rows) is some(row)
    and report.old_name == row.old_name
    and report.new_name == row.new_name
}

// An unknown pseudo-class's argument may have brackets that aren't an attribute selector.
fn class_comparison(tokens: Tokens, at: Size) -> Comparison? {
  attribute = selectors.attribute(tokens, at) catch _ { return none }
  if attribute.name is "class" | "|class" | "*|class" { attribute.comparison } else { none }
}

// Returns the first row that changes what the attribute selector at `at` matches.
pub fn first_change(tokens: Tokens, at: Size, rows: [Rename]) -> Rename? {
  comparison = try class_comparison(tokens, at)
  ignores_case = comparison.flag == "i"
  value = if ignores_case { comparison.value.lower_ascii() } else { comparison.value }
  tests = class_tests(comparison.operator, value)
  rows.first_where(row => {
    if ignores_case {
      tell_apart(tests, row.old_name.lower_ascii(), row.new_name.lower_ascii())
    } else {
      tell_apart(tests, row.old_name, row.new_name)
    }
  })
}

// What a selector can ask of one of an element's classes.
type Test = equals(Text) | starts_with(Text) | ends_with(Text) | contains(Text)

// Whitespace in a selector's value can only match between classes, so each word of the value is
// matched by one class. Since the other classes can be anything, two names are interchangeable just
// if they pass the same of these tests. A word is empty if whitespace is first, last or repeated.
fn class_tests(operator: Operator, value: Str) -> List<Test> {
  words = value.split_in(names.whitespace)
  last = words.size - 1
  var tests = words.map(word => Test.equals(word))
  match operator {
    :equals => {}
    :has_word => if last > 0 { tests.clear() }
    // The last word is either the whole of the attribute's last class, or comes before a dash.
    :dash_match => tests.push(:starts_with("{words[last]}-"))
    :starts_with => tests[last] = :starts_with(words[last])
    :ends_with => tests[0] = :ends_with(words[0])
    :contains if last == 0 => tests[0] = :contains(value)
    :contains => (tests[0], tests[last]) = (:ends_with(words[0]), :starts_with(words[last]))
  }

  tests
}

fn tell_apart(tests: [Test], one: Str, other: Str) -> Bool {
  tests.any(test => passes(one, test) != passes(other, test))
}

fn passes(class: Str, test: Test) -> Bool {
  match test {
    :equals(word) => class == word
    :starts_with(word) => class.starts_with(word)
    :ends_with(word) => class.ends_with(word)
    :contains(word) => class.contains(word)
  }
}
