// Builds every selector that a few levels of nesting can make, and works out what each one matches
// in a document. Selectors that the library calls identical have to style the same things.

import /src/identity
import /src/renames { Table }
import /src/stylesheet
import /src/tokens { Tokens }
import ./elements { Elements, both, first_mismatch, identities }
import ./helpers { rows_of }

// The document has each path of up to four elements. An element has `.a`, `.b`, both or neither.
const element_count = 4 + 16 + 64 + 256

fn parent_of(element: Size) -> Size? {
  if element < 4 { none } else { element / 4 - 1 }
}

fn elements(has: fn(Size) -> Bool) -> Elements { List.filled_by(element_count, at => has(at)) }

fn children(set: Elements) -> Elements {
  elements(at => parent_of(at) is some(parent) and set[parent])
}

fn descendants(set: Elements) -> Elements {
  var found = Elements()
  for at in 0..element_count {
    found.push(parent_of(at) is some(parent) and (set[parent] or found[parent]))
  }

  found
}

// `classes` is the selector's specificity. If `is_pseudo`, it styles the elements' `::before`.
data Meaning { matches: Elements, classes: Int, is_pseudo: Bool = false }

table Step    | written: Str {
  same        | "&"
  with_a      | "&.a"
  with_b      | "&.b"
  doubled     | "&&"
  over_b      | "& .b"
  just_over_b | "& > .b"
  under_b     | ".b &"
  just_under  | "* > &"
  under_self  | "& &"
  negated     | ":not(&)"
  weightless  | ":where(&)"
  or_b        | "&, &.b"
  before      | "&::before"
}

// What a rule means if it's nested in one that means `outer`.
fn Step.inside(self, outer: Meaning) -> Meaning {
  (a, b) = (elements(at => at % 2 == 1), elements(at => at % 4 >= 2))
  parent = elements(at => outer.matches[at] and not outer.is_pseudo)
  classes = outer.classes
  match self {
    :same => Meaning { matches: parent, classes }
    :with_a => Meaning { matches: both(parent, a), classes: classes + 1 }
    :with_b => Meaning { matches: both(parent, b), classes: classes + 1 }
    :doubled => Meaning { matches: parent, classes: classes * 2 }
    :over_b => Meaning { matches: both(descendants(parent), b), classes: classes + 1 }
    :just_over_b => Meaning { matches: both(children(parent), b), classes: classes + 1 }
    :under_b => Meaning { matches: both(descendants(b), parent), classes: classes + 1 }
    :just_under => Meaning { matches: both(children(elements(_ => true)), parent), classes }
    :under_self => Meaning { matches: both(descendants(parent), parent), classes: classes * 2 }
    :negated => Meaning { matches: elements(at => not parent[at]), classes }
    :weightless => Meaning { matches: parent, classes: 0 }
    :or_b => Meaning { matches: parent, classes: classes + 1 }
    :before => Meaning { matches: parent, classes, is_pseudo: true }
  }
}

// `levels` has what comes before each of a rule's braces.
data Sample { levels: List<Text>, meaning: Meaning }

fn samples() -> List<Sample> {
  var all: List<Sample> = [
    Sample {
      levels: [".a"],
      meaning: Meaning { matches: elements(at => at % 2 == 1), classes: 1 },
    },
    Sample {
      levels: [".a, .b"],
      meaning: Meaning { matches: elements(at => at % 4 > 0), classes: 1 },
    },
  ]

  for depth in 1..=3 {
    for outer in all.filter(sample => sample.levels.size == depth) {
      for step in Step.all {
        all.push(Sample {
          levels: outer.levels + [step.written],
          meaning: step.inside(outer.meaning),
        })
      }
    }
  }

  all
}

fn Sample.nested(self) -> Text {
  @levels.join(`{`) + `{ top: 0 }` + `}`.repeat(@levels.size - 1)
}

// The same rule, as CSS defines it: each `&` is an `:is()` of the selectors around it.
fn Sample.flat(self) -> Text {
  var selectors = @levels[0]
  for level in @levels[1..] { selectors = level.replace("&", ":is({selectors})") }
  selectors + `{ top: 0 }`
}

test "identical selectors style the same things, and are equally specific" {
  all = samples()
  rules = all.map(sample => sample.nested())
  meanings = all.map(sample => sample.meaning)
  expect first_mismatch(rules, identities(rules, Table.empty()), meanings) == none
}

test "a nested rule is identical to its definition, and no merge parts identical selectors" {
  all = samples()
  rules = all.map(sample => sample.nested()) + all.map(sample => sample.flat())
  before = identities(rules, Table.empty())
  after = identities(rules, Table(rows_of("b>a")))
  expect first_mismatch(rules, before, after) == none
  for at in 0..all.size {
    expect (rules[at], before[at]) == (rules[at], before[all.size + at])
  }
}

// Selectors for the inside of a scope. `names` has whichever of `&` and `:scope` are in one.
table Scoped  | written: Str         | names: Str {
  root        | ":scope"             | ":scope"
  root_with_b | `.b:SC\4f PE`        | ":scope"
  under_root  | ":scope .b"          | ":scope"
  over_root   | ".b :scope"          | ":scope"
  not_root    | ":not(:is(:scope))"  | ":scope"
  root_or_b   | ":where(.b, :scope)" | ":scope"
  child_root  | "> :scope"           | ":scope"
  root_under  | "& :scope"           | "& :scope"
  parent      | "&"                  | "&"
  over_parent | ".b &"               | "&"
  b           | ".b"                 | ""
  not_quite   | ":not(:scoped)"      | ""
}

// The scope's roots are the elements at the second level, so none is inside another.
fn roots() -> Elements { elements(at => 4 <= at < 20) }

// CSS puts `&` before a selector that begins with a combinator, or that has no `&`. Directly in a
// scope, `:scope` serves as well as `&`.
fn Scoped.implies_parent(self, is_in_rule: Bool) -> Bool {
  has_anchor = @names.contains("&") or (@names.contains(":scope") and not is_in_rule)
  @written.starts_with(">") or not has_anchor
}

fn Scoped.inside(self, outer: Meaning, is_in_rule: Bool) -> Meaning {
  (b, root, parent) = (elements(at => at % 4 >= 2), roots(), outer.matches)
  is_implied = @implies_parent(is_in_rule)
  start = if is_implied { descendants(parent) } else { elements(_ => true) }
  (matches, own_classes) = match self {
    :root => (both(start, root), 1)
    :root_with_b => (both(start, both(root, b)), 2)
    :under_root => (both(descendants(both(start, root)), b), 2)
    :over_root => (both(descendants(both(start, b)), root), 2)
    :not_root => (elements(at => start[at] and not root[at]), 1)
    :root_or_b => (elements(at => start[at] and (root[at] or b[at])), 0)
    :child_root => (both(children(parent), root), 1)
    :root_under => (both(descendants(parent), root), 1)
    :parent => (parent, 0)
    :over_parent => (both(descendants(b), parent), 1)
    :b => (both(start, b), 1)
    :not_quite => (start, 1)
  }

  has_parent = is_implied or @names.contains("&")
  Meaning { matches, classes: own_classes + if has_parent { outer.classes } else { 0 } }
}

// Returns each way to nest up to three of them, as it's written and with each `&` that's implied.
fn scoped_samples() -> List<(Sample, Sample)> {
  top = Sample { levels: [], meaning: Meaning { matches: roots(), classes: 0 } }
  var all: List<(Sample, Sample)> = [(top, top)]
  for depth in 0..3 {
    for (outer, explicit) in all.filter(pair => pair.0.levels.size == depth) {
      for step in Scoped.all {
        meaning = step.inside(outer.meaning, depth > 0)
        prefix = if step.implies_parent(depth > 0) { "& " } else { "" }
        all.push(
          (
            Sample { levels: outer.levels + [step.written], meaning },
            Sample { levels: explicit.levels + [prefix + step.written], meaning },
          )
        )
      }
    }
  }

  all[1..]
}

test "in a scope, identical selectors style the same things, and a rule is its definition" {
  around = each(`@scope (:root > *) {%}`, `:root { @scope (> *) { @media x {%} } }`)
  all = scoped_samples()
  rules = all.map(pair => pair.0.nested()) + all.map(pair => pair.1.flat())
  found = identities(rules.map(rule => around.replace("%", rule)), Table.empty())
  meanings = all.map(pair => pair.0.meaning)
  expect first_mismatch(rules, found, meanings + meanings) == none
  for at in 0..all.size {
    expect (rules[at], found[at]) == (rules[at], found[all.size + at])
  }
}

test "a limit, or the root of an inner scope, is read as a selector in its place would be" {
  (place, is_in_rule) = each(
    (`@scope (p) to (%) { top: 0 }`, false),
    (`q { @scope (p) to (%) { top: 0 } }`, false),
    (`@scope (p) { @scope (%) { top: 0 } }`, false),
    (`@scope (p) { & { @scope (%) { top: 0 } } }`, true),
  )

  for step in Scoped.all {
    css = place.replace("%", step.written) + place.replace("%", "& {step.written}")
    rules = stylesheet.parse(Tokens(css)).rules
    found = identity.identify(rules, Table.empty())
    is_identical = found[rules.size / 2 - 1] == found[rules.size - 1]
    expect (css, is_identical) == (css, step.implies_parent(is_in_rule))
  }
}
