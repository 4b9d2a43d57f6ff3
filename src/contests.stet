// Finds the declarations that a merge makes compete.

import ./cascade { Verdict }
import ./identity { Target }
import ./shorthands
import ./stylesheet { Rule }
import ./tokens { Run, Tokens }
import ./usage { Change, Use, Usage, comes_from, entries_by_longhand, is_parsed }
import ./values

pub data Contest { property: Text, verdict: Verdict }

// What's true of every verdict that's reported.
pub spec fn is_sound(verdict: Verdict, rules: [Rule], tokens: Tokens) -> Bool {
  is_decisive(verdict, tokens)
    and is_among(verdict, rules)
    and has_real_differences(verdict, tokens)
}

// It has a loser, all of its declarations are in the text, and the winner strictly outranks the
// rest.
pub spec fn is_decisive(verdict: Verdict, tokens: Tokens) -> Bool {
  verdict.losers.size > 0
    and cascade.are_in_text_order(verdict.losers)
    and stylesheet.is_written(verdict.winner.declaration, tokens)
    and every loser in verdict.losers {
      stylesheet.is_written(loser.declaration, tokens)
        and not cascade.outranks_or_ties(loser, verdict.winner)
    }
}

// Each loser has another property, importance or value than the winner, and not just another
// spelling.
pub spec fn has_real_differences(verdict: Verdict, tokens: Tokens) -> Bool {
  opaque

  winner = verdict.winner.declaration
  property = shorthands.standard_name(winner.property)
  every loser in verdict.losers {
    other = loser.declaration
    other.property != winner.property
      or other.is_important != winner.is_important
      or values.canonical(tokens, property, other.value)
        != values.canonical(tokens, property, winner.value)
  }
}

// All of its declarations are among those that were parsed.
pub spec fn is_among(verdict: Verdict, rules: [Rule]) -> Bool {
  is_parsed(verdict.winner, rules) and every loser in verdict.losers { is_parsed(loser, rules) }
}

// None of its declarations has a token in `part`.
pub spec fn is_outside(verdict: Verdict, part: Run) -> Bool {
  stylesheet.are_apart(verdict.winner.declaration.run, part)
    and every loser in verdict.losers { stylesheet.are_apart(loser.declaration.run, part) }
}

// Returns the contests that some old selector loses, in the order of their winners.
pub fn find(tokens: Tokens, rules: [Rule], usage: Usage) -> List<Contest> {
  proved require stylesheet.have_real_declarations(rules, tokens)
  claim every contest in result { is_sound(contest.verdict, rules, tokens) }

  var contests = List<Contest>()
  for _, group in merged_groups(usage) {
    is_newly_identical = group.any(use => use.origin != group[0].origin)
    has_several_rules = group.any(use => use.rule != group[0].rule)
    if is_newly_identical and has_several_rules {
      contests.append(contests_among(tokens, rules, group))
    }
  }

  contests.sort_by(contest => {
    (contest.verdict.winner.declaration.run.start, contest.verdict.winner.selector.start)
  })

  contests
}

// Groups the selectors that may have become identical to another.
fn merged_groups(usage: Usage) -> Map<Target, List<Use>> {
  merged_selectors = merged(usage.selectors.flat_map(list => list.map(it => it.selector)))
  merged_contexts = merged(usage.contexts)
  usage.by_target(
    usage.selectors.map(list => list.filter(it => merged_selectors.has(it.selector.after))),
    merged_contexts,
  )
}

// Returns what more than one thing became.
fn merged<T: Key + Copy + Plain>(changes: [Change<T>]) -> Set<T> {
  var sources = Map<T, T>(), found = Set<T>()
  for Change { before, after } in changes {
    if sources.get_or_insert(after, before) != before { found.add(after) }
  }

  found
}

// Shorthands meet once for each longhand that they share, so a contest that repeats one is left
// out.
fn contests_among(tokens: Tokens, rules: [Rule], group: [Use]) -> List<Contest> {
  proved require stylesheet.have_real_declarations(rules, tokens)
  claim every contest in result { is_sound(contest.verdict, rules, tokens) }

  var contests = Set<Contest>()
  for longhand, entries in entries_by_longhand(tokens, rules, group) {
    invariant every contest in contests { is_sound(contest.verdict, rules, tokens) }

    verdict = cascade.judge(entries)
    if verdict.losers.is_empty() { continue }

    prove every entry in entries { comes_from(entry, rules, tokens) }
    prove comes_from(verdict.winner, rules, tokens)
    prove every loser in verdict.losers { comes_from(loser, rules, tokens) }
    prove is_decisive(verdict, tokens)
    prove has_real_differences(verdict, tokens)
    declared = (verdict.losers + [verdict.winner]).map(entry => entry.declaration.property)
    contests.add(Contest { property: shorthands.narrowest(declared) else longhand, verdict })
  }

  contests.keys()
}
