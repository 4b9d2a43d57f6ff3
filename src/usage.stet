// Gathers the declarations that apply to each selector, as it is after the merge.

import ./cascade { Entry }
import ./identity { Context, Identity, Target }
import ./renames { Table }
import ./shorthands
import ./stylesheet { Rule }
import ./terms { Id }
import ./tokens { Run, Tokens }
import ./values

// What something was before the merge, and what it is after.
pub data Change<T> { before: T, after: T }

// One of a rule's own selectors.
pub data Listed { selector: Change<Id>, run: Run }

// One selector that a rule's declarations apply to. `origin` is what it was before the merge.
pub data Use { origin: Target, rule: Size, selector: Run }

// Each list has an item for each rule.
pub data Usage { rules: [Rule], contexts: List<Change<Context>>, selectors: List<List<Listed>> }

pub fn Usage.new(rules: [Rule], renames: Table) -> Usage {
  before = identity.identify(rules, Table.empty())
  after = identity.identify(rules, renames)
  Usage {
    rules,
    contexts: List.filled_by(rules.size, at => {
      Change { before: before[at].context, after: after[at].context }
    }),
    selectors: List.filled_by(rules.size, at => listed_in(rules[at], before[at], after[at])),
  }
}

// A selector that's repeated counts only where it's first written.
fn listed_in(rule: Rule, before: Identity, after: Identity) -> List<Listed> {
  runs = rule.selector_runs()
  var listed = Map<Id, Listed>()
  for at, id in before.selectors {
    selector = Change { before: id, after: after.selectors[at] }
    _ = listed.get_or_insert(id, Listed { selector, run: runs[at] })
  }

  listed.values()
}

// Groups selectors by what they are after the merge. It takes each rule's `chosen` ones, and the
// rest only in `whole_contexts`, so that a long list isn't gone through for each at-rule in its
// block.
pub fn Usage.by_target(
  self,
  chosen: [List<Listed>],
  whole_contexts: Set<Context>,
) -> Map<Target, List<Use>> {
  var groups = Map<Target, List<Use>>()
  for index, rule in @rules {
    subject = rule.subject else continue
    if rule.declarations.is_empty() { continue }

    context = @contexts[index]
    is_whole = whole_contexts.has(context.after)
    candidates = if is_whole { @selectors[subject][..] } else { chosen[subject][..] }
    for Listed { selector, run } in candidates {
      origin = Target { context: context.before, selector: selector.before }
      target = Target { context: context.after, selector: selector.after }
      groups.get_or_insert(target, []).push(Use { origin, rule: index, selector: run })
    }
  }

  groups
}

pub spec fn is_parsed(entry: Entry, rules: [Rule]) -> Bool {
  entry.rule < rules.size and rules[entry.rule].declarations.has(entry.declaration)
}

pub spec fn comes_from(entry: Entry, rules: [Rule], tokens: Tokens) -> Bool {
  is_parsed(entry, rules)
    and entry.property == shorthands.standard_name(entry.declaration.property)
    and entry.value == values.canonical(tokens, entry.property, entry.declaration.value)
}

pub fn entries_by_longhand(tokens: Tokens, rules: [Rule], group: [Use]) -> Map<Text, List<Entry>> {
  claim every _, listed in result {
    every entry in listed { comes_from(entry, rules, tokens) }
  }

  // An `all` makes an entry for each other property, so only one for each old selector is expanded.
  standing = cascade.without_overridden(entries_of(tokens, rules, group), "all")
  rivals = Set.of(standing.map(entry => entry.property)).keys()
  var entries = Map<Text, List<Entry>>()
  for entry in standing {
    for longhand in shorthands.longhands(entry.property, rivals) {
      entries.get_or_insert(longhand, []).push(entry)
    }
  }

  entries
}

fn entries_of(tokens: Tokens, rules: [Rule], group: [Use]) -> List<Entry> {
  claim every entry in result { comes_from(entry, rules, tokens) }

  var entries = List<Entry>()
  for use in group {
    for declaration in rules[use.rule].declarations {
      property = shorthands.standard_name(declaration.property)
      entries.push(Entry {
        origin: use.origin,
        rule: use.rule,
        selector: use.selector,
        declaration,
        property,
        value: values.canonical(tokens, property, declaration.value),
      })
    }
  }

  entries
}
