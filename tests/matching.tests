// Builds every selector that a few levels of nesting can make, and works out what each one matches
// in a document. Selectors that the library calls identical have to style the same things.

import /src/identity
import /src/renames { Rename, Table }
import /src/stylesheet
import /src/terms { Id }
import /src/tokens { Tokens }

// The document has each path of up to four elements. An element has `.a`, `.b`, both or neither.
const element_count = 4 + 16 + 64 + 256

// Says for each element whether it's in the set.
type Elements = List<Bool>

fn parent_of(element: Size) -> Size? {
  if element < 4 { none } else { element / 4 - 1 }
}

fn elements(has: fn(Size) -> Bool) -> Elements { List.filled_by(element_count, at => has(at)) }
fn both(one: Elements, other: Elements) -> Elements { elements(at => one[at] and other[at]) }

fn children(set: Elements) -> Elements {
  elements(at => parent_of(at) is some(parent) and set[parent])
}

fn descendants(set: Elements) -> Elements {
  var found = Elements()
  for at in 0..element_count {
    found.push(parent_of(at) is some(parent) and (set[parent] or found[parent]))
  }

  found
}

// `classes` is the selector's specificity. If `is_pseudo`, it styles the elements' `::before`.
data Meaning { matches: Elements, classes: Int, is_pseudo: Bool = false }

table Step    | written: Str {
  same        | "&"
  with_a      | "&.a"
  with_b      | "&.b"
  doubled     | "&&"
  over_b      | "& .b"
  just_over_b | "& > .b"
  under_b     | ".b &"
  just_under  | "* > &"
  under_self  | "& &"
  negated     | ":not(&)"
  weightless  | ":where(&)"
  or_b        | "&, &.b"
  before      | "&::before"
}

// What a rule means if it's nested in one that means `outer`.
fn Step.inside(self, outer: Meaning) -> Meaning {
  (a, b) = (elements(at => at % 2 == 1), elements(at => at % 4 >= 2))
  parent = elements(at => outer.matches[at] and not outer.is_pseudo)
  classes = outer.classes
  match self {
    :same => Meaning { matches: parent, classes }
    :with_a => Meaning { matches: both(parent, a), classes: classes + 1 }
    :with_b => Meaning { matches: both(parent, b), classes: classes + 1 }
    :doubled => Meaning { matches: parent, classes: classes * 2 }
    :over_b => Meaning { matches: both(descendants(parent), b), classes: classes + 1 }
    :just_over_b => Meaning { matches: both(children(parent), b), classes: classes + 1 }
    :under_b => Meaning { matches: both(descendants(b), parent), classes: classes + 1 }
    :just_under => Meaning { matches: both(children(elements(_ => true)), parent), classes }
    :under_self => Meaning { matches: both(descendants(parent), parent), classes: classes * 2 }
    :negated => Meaning { matches: elements(at => not parent[at]), classes }
    :weightless => Meaning { matches: parent, classes: 0 }
    :or_b => Meaning { matches: parent, classes: classes + 1 }
    :before => Meaning { matches: parent, classes, is_pseudo: true }
  }
}

// `levels` has what comes before each of a rule's braces.
data Sample { levels: List<Text>, meaning: Meaning }

fn samples() -> List<Sample> {
  var all: List<Sample> = [
    Sample {
      levels: [".a"],
      meaning: Meaning { matches: elements(at => at % 2 == 1), classes: 1 },
    },
    Sample {
      levels: [".a, .b"],
      meaning: Meaning { matches: elements(at => at % 4 > 0), classes: 1 },
    },
  ]

  for depth in 1..=3 {
    for outer in all.filter(sample => sample.levels.size == depth) {
      for step in Step.all {
        all.push(Sample {
          levels: outer.levels + [step.written],
          meaning: step.inside(outer.meaning),
        })
      }
    }
  }

  all
}

fn Sample.nested(self) -> Text {
  @levels.join(`{`) + `{ top: 0 }` + `}`.repeat(@levels.size - 1)
}

// The same rule, as CSS defines it: each `&` is an `:is()` of the selectors around it.
fn Sample.flat(self) -> Text {
  var selectors = @levels[0]
  for level in @levels[1..] { selectors = level.replace("&", ":is({selectors})") }
  selectors + `{ top: 0 }`
}

// Returns the selectors of each rule that has a declaration.
fn identities(rules: [Text], renames: Table) -> List<List<Id>> {
  css = rules.join("\n")
  sheet = stylesheet.parse(Tokens(css))
  expect sheet.skipped.is_empty()

  var found = List<List<Id>>()
  for at, it in identity.identify(sheet.rules, renames) {
    if not sheet.rules[at].declarations.is_empty() { found.push(it.selectors) }
  }

  found
}

// Returns the first two rules that are in the same group, but don't have the same outcome.
fn first_mismatch<T: Equal>(rules: [Text], groups: [List<Id>], outcomes: [T]) -> (Text, Text)? {
  var first_in = Map<List<Id>, Size>()
  for at, group in groups {
    first = first_in.get_or_insert(group, at)
    if outcomes[first] != outcomes[at] { return (rules[first], rules[at]) }
  }

  none
}

test "identical selectors style the same things, and are equally specific" {
  all = samples()
  rules = all.map(sample => sample.nested())
  meanings = all.map(sample => sample.meaning)
  expect first_mismatch(rules, identities(rules, Table.empty()), meanings) == none
}

test "a nested rule is identical to its definition, and no merge parts identical selectors" {
  all = samples()
  rules = all.map(sample => sample.nested()) + all.map(sample => sample.flat())
  before = identities(rules, Table.empty())
  after = identities(rules, Table([Rename { old_name: "b", new_name: "a" }]))
  expect first_mismatch(rules, before, after) == none
  for at in 0..all.size {
    expect (rules[at], before[at]) == (rules[at], before[all.size + at])
  }
}
