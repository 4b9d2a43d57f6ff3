// What the models of matching share: sets of a document's elements, and the search for selectors
// that the library calls identical though a model tells them apart.

import /src/identity
import /src/renames { Table }
import /src/stylesheet
import /src/terms { Id }
import /src/tokens { Tokens }

// Says for each element whether it's in the set.
pub type Elements = List<Bool>

pub fn both(one: Elements, other: Elements) -> Elements {
  List.filled_by(one.size, at => one[at] and other[at])
}

// Each of `rules` has one block with a declaration in it. Returns those blocks' selectors.
pub fn identities(rules: [Text], renames: Table) -> List<List<Id>> {
  css = rules.join("\n")
  sheet = stylesheet.parse(Tokens(css))
  expect sheet.skipped.is_empty()

  var found = List<List<Id>>()
  for at, it in identity.identify(sheet.rules, renames) {
    if not sheet.rules[at].declarations.is_empty() { found.push(it.selectors) }
  }

  expect found.size == rules.size
  found
}

// Returns the first two rules that are in the same group, but don't have the same outcome.
pub fn first_mismatch<T: Equal>(rules: [Text], groups: [List<Id>], outcomes: [T]) -> (Text, Text)? {
  var first_in = Map<List<Id>, Size>()
  for at, group in groups {
    first = first_in.get_or_insert(group, at)
    if outcomes[first] != outcomes[at] { return (rules[first], rules[at]) }
  }

  none
}
