// Finds the declarations that a merge makes compete.

import ./cascade { Entry, Verdict }
import ./identity { Identity, Target }
import ./renames { Table }
import ./shorthands
import ./spelling
import ./stylesheet { Rule }
import ./tokens { Run, Tokens }

pub data Contest { property: Text, verdict: Verdict }

// One selector that a rule's declarations apply to. `origin` is what it was before the merge.
data Use { origin: Target, rule: Size, selector: Run }

// Returns the contests that some old selector loses, in the order of their winners.
pub fn find(tokens: Tokens, rules: [Rule], renames: Table) -> List<Contest> {
  var contests = List<Contest>()
  for _, group in uses_by_target(rules, renames) {
    is_newly_identical = group.any(use => use.origin != group[0].origin)
    if is_newly_identical { contests.append(contests_among(tokens, rules, group)) }
  }

  contests.sort_by(contest => {
    (contest.verdict.winner.declaration.run.start, contest.verdict.winner.selector.start)
  })

  contests
}

// Groups the selectors by what they are after the merge.
fn uses_by_target(rules: [Rule], renames: Table) -> Map<Target, List<Use>> {
  before = identity.identify(rules, Table.empty())
  after = identity.identify(rules, renames)
  var groups = Map<Target, List<Use>>()
  for index, rule in rules {
    subject = rule.subject else continue
    for position, selector in rules[subject].selector_runs() {
      use = Use { origin: target(before, index, subject, position), rule: index, selector }
      groups.get_or_insert(target(after, index, subject, position), []).push(use)
    }
  }

  groups
}

fn target(identities: [Identity], rule: Size, subject: Size, position: Size) -> Target {
  Target { context: identities[rule].context, selector: identities[subject].selectors[position] }
}

// Shorthands meet once for each longhand that they share, so a contest that repeats one is left
// out.
fn contests_among(tokens: Tokens, rules: [Rule], group: [Use]) -> List<Contest> {
  var contests = Set<Contest>()
  for longhand, entries in entries_by_longhand(tokens, rules, group) {
    verdict = cascade.judge(entries)
    if verdict.losers.is_empty() { continue }

    declared = (verdict.losers + [verdict.winner]).map(entry => entry.declaration.property)
    contests.add(Contest { property: shorthands.narrowest(declared) else longhand, verdict })
  }

  contests.keys()
}

fn entries_by_longhand(tokens: Tokens, rules: [Rule], group: [Use]) -> Map<Text, List<Entry>> {
  declarations = group.flat_map(use => rules[use.rule].declarations)
  rivals = Set.of(declarations.map(declaration => declaration.property)).keys()
  var entries = Map<Text, List<Entry>>()
  for use in group {
    for declaration in rules[use.rule].declarations {
      value = spelling.canonical(tokens, declaration.value)
      entry = Entry {
        origin: use.origin,
        rule: use.rule,
        selector: use.selector,
        declaration,
        value,
      }

      for longhand in shorthands.longhands(declaration.property, rivals) {
        entries.get_or_insert(longhand, []).push(entry)
      }
    }
  }

  entries
}
