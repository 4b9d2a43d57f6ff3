// Finds the declarations that a merge spreads to members that didn't set their properties.

import ./cascade { Entry }
import ./families { Families }
import ./forms { Cover, FamilyForm, Profile, Profiler }
import ./stylesheet { Rule }
import ./terms { Id }
import ./tokens { Run, Tokens }
import ./usage { Usage, Use, comes_from, entries_by_longhand }

// A declaration that wins something for one merged selector, and the members that gain it.
pub data Spread { winner: Entry, members: List<Text> }

// Each selector's Profile, by the index of its first token.
type Profiles = Map<Size, Profile>

// One of the `selector_runs` of the rule at `subject`.
data Occurrence { subject: Size, run: Run }

// There's at least one, and they're in the order of their bytes.
pub spec fn are_sorted_names(members: [Text]) -> Bool {
  members.size > 0 and every at in 1..members.size { members[at - 1] <= members[at] }
}

pub spec fn is_sound(spread: Spread, rules: [Rule], tokens: Tokens) -> Bool {
  comes_from(spread.winner, rules, tokens) and are_sorted_names(spread.members)
}

pub spec fn are_in_order(spreads: [Spread]) -> Bool {
  every at in 1..spreads.size {
    spreads[at - 1].winner.declaration.run.start <= spreads[at].winner.declaration.run.start
  }
}

// Returns them in the order of their declarations, and then of their selectors.
pub fn find(
  tokens: Tokens,
  rules: [Rule],
  usage: Usage,
  families: Families,
  take profiler: Profiler,
) -> List<Spread> {
  claim every spread in result { is_sound(spread, rules, tokens) }
  claim are_in_order(result)

  if families.mentions.is_empty() { return [] }

  profiles = worth_judging(usage, families, edit profiler)
  chosen = usage.selectors.map(list => list.filter(listed => profiles.has(listed.run.start)))
  var spreads = List<Spread>()
  for _, group in usage.by_target(chosen, whole_contexts: Set()) {
    spreads.append(spreads_among(tokens, rules, group, profiles, families))
  }

  spreads.sort_by(spread => (spread.winner.declaration.run.start, spread.winner.selector.start))
  spreads
}

// Returns the profiles of the selectors that become one which could spread something. That leaves
// out those that every rule writes for all members, as in `.a, .b`, so their blocks aren't gone
// through.
fn worth_judging(usage: Usage, families: Families, edit profiler: Profiler) -> Profiles {
  var found = Profiles()
  for _, alike in by_merged_selector(usage, profiler) {
    for at, profile in take profiles_if_uneven(alike, families, edit profiler) {
      found[alike[at].run.start] = profile
    }
  }

  found
}

// Groups the selectors that have declarations and name a member, by their scope and selector after
// the merge. In a group, one subject's selectors come together, in the order of the text.
fn by_merged_selector(usage: Usage, profiler: Profiler) -> Map<(Id, Id), List<Occurrence>> {
  subjects = Set.of(usage.rules.filter_map(rule => {
    if rule.declarations.is_empty() { none } else { rule.subject }
  }))

  var groups = Map<(Id, Id), List<Occurrence>>()
  for subject in subjects {
    scope = usage.contexts[subject].after.scope
    for listed in usage.selectors[subject] {
      if not profiler.names_member(subject, listed.run) { continue }

      key = (scope, listed.selector.after)
      groups.get_or_insert(key, []).push(Occurrence { subject, run: listed.run })
    }
  }

  groups
}

// Returns a Profile for each of `alike` if some rule's selectors leave a member out, and otherwise
// nothing. A profile may be large, so none is kept until it's known to be needed.
fn profiles_if_uneven(
  alike: [Occurrence],
  families: Families,
  edit profiler: Profiler,
) -> List<Profile> {
  var start = 0
  for in_rule in alike.chunks_by(it => it.subject) {
    end = start + in_rule.size
    own = profiles_of(in_rule, edit profiler)
    covered = Set.of(own.flat_map(profile => profile.covers))

    // They tie for each of the rule's declarations, and `cascade.judge` gives a tie to the first.
    // So no other can be a winner's selector, and only a winner's forms are tried.
    if not left_out(own[0], covered, families, at_most: 1).is_empty() {
      return profiles_of(alike[..start], edit profiler)
        + own
        + profiles_of(alike[end..], edit profiler)
    }

    start = end
  }

  []
}

fn profiles_of(occurrences: [Occurrence], edit profiler: Profiler) -> List<Profile> {
  occurrences.map(it => profiler.profile(it.subject, it.run))
}

// A shorthand may win several longhands, and a member gains it by any of them.
fn spreads_among(
  tokens: Tokens,
  rules: [Rule],
  group: [Use],
  profiles: Profiles,
  families: Families,
) -> List<Spread> {
  claim every spread in result { is_sound(spread, rules, tokens) }

  var gainers = Map<Entry, Set<Text>>()
  for _, entries in entries_by_longhand(tokens, rules, group) {
    invariant every entry, _ in gainers { comes_from(entry, rules, tokens) }
    invariant every _, names in gainers { names.size > 0 }

    winner = cascade.judge(entries).winner
    covered = Set.of(entries.flat_map(entry => profiles[entry.selector.start].covers))
    members = left_out(profiles[winner.selector.start], covered, families)
    if members.is_empty() { continue }

    edit gaining = gainers.get_or_insert(winner, Set())
    gaining.extend(members)
    prove gaining.has(members[0])
  }

  gainers.map((winner, members) => Spread { winner, members: in_order(members) })
}

fn in_order(members: Set<Text>) -> List<Text> {
  claim if members.size > 0 { are_sorted_names(result) }

  members.keys().sorted()
}

// Returns the members whose forms of a selector aren't among those that are covered.
fn left_out(
  selector: Profile,
  covered: Set<Cover>,
  families: Families,
  at_most: Size? = none,
) -> List<Text> {
  var found = List<Text>()
  for FamilyForm { family, form } in selector.forms {
    for member in families.members(family) {
      if found.size == at_most { return found }
      if not covered.has(Cover { member, form }) { found.push(member) }
    }
  }

  found
}
