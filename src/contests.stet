// Finds the declarations that a merge makes compete.

import ./cascade { Entry, Verdict }
import ./identity { Identity, Target }
import ./renames { Table }
import ./shorthands
import ./spelling
import ./stylesheet { Rule }
import ./terms { Id }
import ./tokens { Run, Tokens }

pub data Contest { property: Text, verdict: Verdict }

// One of a rule's own selectors, before and after the merge.
data Member { before: Id, after: Id, run: Run }

// One selector that a rule's declarations apply to. `origin` is what it was before the merge.
data Use { origin: Target, rule: Size, selector: Run }

// It has a loser, all of its declarations are in the text, and the winner strictly outranks the
// rest.
pub spec fn is_decisive(verdict: Verdict, tokens: Tokens) -> Bool {
  verdict.losers.size > 0
    and cascade.are_in_text_order(verdict.losers)
    and stylesheet.is_written(verdict.winner.declaration, tokens)
    and every loser in verdict.losers {
      stylesheet.is_written(loser.declaration, tokens)
        and not cascade.outranks_or_ties(loser, verdict.winner)
    }
}

// All of its declarations are among those that were parsed.
pub spec fn is_among(verdict: Verdict, rules: [Rule]) -> Bool {
  is_parsed(verdict.winner, rules) and every loser in verdict.losers { is_parsed(loser, rules) }
}

// None of its declarations has a token in `part`.
pub spec fn is_outside(verdict: Verdict, part: Run) -> Bool {
  stylesheet.are_apart(verdict.winner.declaration.run, part)
    and every loser in verdict.losers { stylesheet.are_apart(loser.declaration.run, part) }
}

spec fn is_parsed(entry: Entry, rules: [Rule]) -> Bool {
  entry.rule < rules.size and rules[entry.rule].declarations.has(entry.declaration)
}

// Returns the contests that some old selector loses, in the order of their winners.
pub fn find(tokens: Tokens, rules: [Rule], renames: Table) -> List<Contest> {
  proved require stylesheet.have_real_declarations(rules, tokens)
  claim every contest in result {
    is_decisive(contest.verdict, tokens) and is_among(contest.verdict, rules)
  }

  var contests = List<Contest>()
  for _, group in uses_by_target(rules, renames) {
    is_newly_identical = group.any(use => use.origin != group[0].origin)
    has_several_rules = group.any(use => use.rule != group[0].rule)
    if is_newly_identical and has_several_rules {
      contests.append(contests_among(tokens, rules, group))
    }
  }

  contests.sort_by(contest => {
    (contest.verdict.winner.declaration.run.start, contest.verdict.winner.selector.start)
  })

  contests
}

// Groups the selectors by what they are after the merge. It leaves out those that can't have become
// identical to another, so that a long list isn't gone through for each at-rule in its block.
fn uses_by_target(rules: [Rule], renames: Table) -> Map<Target, List<Use>> {
  before = identity.identify(rules, Table.empty())
  after = identity.identify(rules, renames)
  members = List.filled_by(rules.size, at => members_of(rules[at], before[at], after[at]))
  merged_selectors = merged(members.flat_map(list => list.map(it => (it.before, it.after))))
  merged_contexts =
    merged(List.filled_by(rules.size, at => (before[at].context, after[at].context)))
  merged_members = members.map(list => list.filter(member => merged_selectors.has(member.after)))

  var groups = Map<Target, List<Use>>()
  for index, rule in rules {
    subject = rule.subject else continue
    (old_context, context) = (before[index].context, after[index].context)
    is_merged = merged_contexts.has(context)
    candidates = if is_merged { members[subject][..] } else { merged_members[subject][..] }
    for member in candidates {
      origin = Target { context: old_context, selector: member.before }
      use = Use { origin, rule: index, selector: member.run }
      groups.get_or_insert(Target { context, selector: member.after }, []).push(use)
    }
  }

  groups
}

// A selector that's repeated counts only where it's first written.
fn members_of(rule: Rule, before: Identity, after: Identity) -> List<Member> {
  runs = rule.selector_runs()
  var members = Map<Id, Member>()
  for at, id in before.selectors {
    _ = members.get_or_insert(id, Member { before: id, after: after.selectors[at], run: runs[at] })
  }

  members.values()
}

// Takes pairs of what something was and what it is, and returns what more than one thing became.
fn merged<T: Key + Copy + Plain>(changes: [(T, T)]) -> Set<T> {
  var sources = Map<T, T>(), found = Set<T>()
  for (before, after) in changes {
    if sources.get_or_insert(after, before) != before { found.add(after) }
  }

  found
}

// Shorthands meet once for each longhand that they share, so a contest that repeats one is left
// out.
fn contests_among(tokens: Tokens, rules: [Rule], group: [Use]) -> List<Contest> {
  proved require stylesheet.have_real_declarations(rules, tokens)
  claim every contest in result {
    is_decisive(contest.verdict, tokens) and is_among(contest.verdict, rules)
  }

  var contests = Set<Contest>()
  for longhand, entries in entries_by_longhand(tokens, rules, group) {
    invariant every contest in contests {
      is_decisive(contest.verdict, tokens) and is_among(contest.verdict, rules)
    }

    verdict = cascade.judge(entries)
    if verdict.losers.is_empty() { continue }

    prove every entry in entries { comes_from(entry, rules, tokens) }
    prove comes_from(verdict.winner, rules, tokens)
    prove every loser in verdict.losers { comes_from(loser, rules, tokens) }
    prove is_decisive(verdict, tokens)
    declared = (verdict.losers + [verdict.winner]).map(entry => entry.declaration.property)
    contests.add(Contest { property: shorthands.narrowest(declared) else longhand, verdict })
  }

  contests.keys()
}

spec fn comes_from(entry: Entry, rules: [Rule], tokens: Tokens) -> Bool {
  is_parsed(entry, rules)
    and entry.property == shorthands.standard_name(entry.declaration.property)
    and entry.value == spelling.canonical(tokens, entry.declaration.value)
}

fn entries_by_longhand(tokens: Tokens, rules: [Rule], group: [Use]) -> Map<Text, List<Entry>> {
  claim every _, listed in result {
    every entry in listed { comes_from(entry, rules, tokens) }
  }

  // An `all` makes an entry for each other property, so only one for each old selector is expanded.
  standing = cascade.without_overridden(entries_of(tokens, rules, group), "all")
  rivals = Set.of(standing.map(entry => entry.property)).keys()
  var entries = Map<Text, List<Entry>>()
  for entry in standing {
    for longhand in shorthands.longhands(entry.property, rivals) {
      entries.get_or_insert(longhand, []).push(entry)
    }
  }

  entries
}

fn entries_of(tokens: Tokens, rules: [Rule], group: [Use]) -> List<Entry> {
  claim every entry in result { comes_from(entry, rules, tokens) }

  var entries = List<Entry>()
  for use in group {
    for declaration in rules[use.rule].declarations {
      entries.push(Entry {
        origin: use.origin,
        rule: use.rule,
        selector: use.selector,
        declaration,
        property: shorthands.standard_name(declaration.property),
        value: spelling.canonical(tokens, declaration.value),
      })
    }
  }

  entries
}
