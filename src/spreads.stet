// Finds the declarations that a merge spreads to members that didn't set their properties.

import ./cascade { Entry }
import ./families { Families }
import ./forms { Cover, FamilyForm, Profile, Profiler }
import ./stylesheet { Rule }
import ./terms { Id }
import ./tokens { Tokens }
import ./usage { Listed, Usage, Use, comes_from, entries_by_longhand }

// A declaration that wins something for one merged selector, and the members that gain it.
pub data Spread { winner: Entry, members: List<Text> }

// Each selector's Profile, by the index of its first token.
type Profiles = Map<Size, Profile>

// There's at least one, and they're in the order of their bytes.
pub spec fn are_sorted_names(members: [Text]) -> Bool {
  members.size > 0 and every at in 1..members.size { members[at - 1] <= members[at] }
}

pub spec fn is_sound(spread: Spread, rules: [Rule], tokens: Tokens) -> Bool {
  comes_from(spread.winner, rules, tokens) and are_sorted_names(spread.members)
}

pub spec fn are_in_order(spreads: [Spread]) -> Bool {
  every at in 1..spreads.size {
    spreads[at - 1].winner.declaration.run.start <= spreads[at].winner.declaration.run.start
  }
}

// Returns them in the order of their declarations, and then of their selectors.
pub fn find(
  tokens: Tokens,
  rules: [Rule],
  usage: Usage,
  families: Families,
  take profiler: Profiler,
) -> List<Spread> {
  claim every spread in result { is_sound(spread, rules, tokens) }
  claim are_in_order(result)

  if families.mentions.is_empty() { return [] }

  var profiles = Profiles()
  chosen = worth_judging(usage, families, edit profiler, edit profiles)
  for subject, list in chosen {
    for listed in list {
      _ = profiles.get_or_insert_by(listed.run.start, () => profiler.profile(subject, listed.run))
    }
  }

  var spreads = List<Spread>()
  for _, group in usage.by_target(chosen, whole_contexts: Set()) {
    spreads.append(spreads_among(tokens, rules, group, profiles, families))
  }

  spreads.sort_by(spread => (spread.winner.declaration.run.start, spread.winner.selector.start))
  spreads
}

// Returns each rule's selectors that become one which could spread something. That leaves out those
// that every rule writes for all members, as in `.a, .b`, so their blocks aren't gone through.
// `kept` gets the profiles of those that leave a member out, which will be needed again.
fn worth_judging(
  usage: Usage,
  families: Families,
  edit profiler: Profiler,
  edit kept: Profiles,
) -> List<List<Listed>> {
  subjects = Set.of(usage.rules.filter_map(rule => {
    if rule.declarations.is_empty() { none } else { rule.subject }
  }))

  // Each is a scope and a selector, after the merge.
  var uneven = Set<(Id, Id)>()
  for subject in subjects {
    for after, alike in usage.selectors[subject].group_by(listed => listed.selector.after) {
      profiles = alike.map(listed => profiler.profile(subject, listed.run))
      covered = Set.of(profiles.flat_map(profile => profile.covers))
      leaves_one_out = profiles[0].forms.any(FamilyForm { family, form } => {
        families.members(family).any(member => not covered.has(Cover { member, form }))
      })

      if leaves_one_out {
        uneven.add((usage.contexts[subject].after.scope, after))
        for at, profile in take profiles { kept[alike[at].run.start] = profile }
      }
    }
  }

  List.filled_by(usage.rules.size, at => {
    usage.selectors[at].filter(
      listed => uneven.has((usage.contexts[at].after.scope, listed.selector.after))
    )
  })
}

// A shorthand may win several longhands, and a member gains it by any of them.
fn spreads_among(
  tokens: Tokens,
  rules: [Rule],
  group: [Use],
  profiles: Profiles,
  families: Families,
) -> List<Spread> {
  claim every spread in result { is_sound(spread, rules, tokens) }

  var gainers = Map<Entry, Set<Text>>()
  for _, entries in entries_by_longhand(tokens, rules, group) {
    invariant every entry, _ in gainers { comes_from(entry, rules, tokens) }
    invariant every _, names in gainers { names.size > 0 }

    winner = cascade.judge(entries).winner
    covered = Set.of(entries.flat_map(entry => profiles[entry.selector.start].covers))
    members = left_out(profiles[winner.selector.start], covered, families)
    if members.is_empty() { continue }

    edit gaining = gainers.get_or_insert(winner, Set())
    gaining.extend(members)
    prove gaining.has(members[0])
  }

  gainers.map((winner, members) => Spread { winner, members: in_order(members) })
}

fn in_order(members: Set<Text>) -> List<Text> {
  claim if members.size > 0 { are_sorted_names(result) }

  members.keys().sorted()
}

// Returns the members whose forms of a selector aren't among those that are covered.
fn left_out(selector: Profile, covered: Set<Cover>, families: Families) -> List<Text> {
  selector.forms.flat_map(FamilyForm { family, form } => {
    families.members(family).filter(member => not covered.has(Cover { member, form }))
  })
}
