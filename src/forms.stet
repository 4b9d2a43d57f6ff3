// Works out a selector's forms, and which members' forms an old selector is identical to.

import ./families { Families, Mention }
import ./exclusions { Excluder }
import ./identity { Nest, Reading, Resolver, Target }
import ./renames { Table }
import ./selectors { Selectors }
import ./stylesheet { Rule }
import ./surroundings { Surroundings }
import ./tokens { Run, Tokens }

// A selector, with all that's around it, as any one member of a family would have it. It leaves out
// conditions and layers, which selectors that became one already share.
pub type Form = Target

// One form serves for all of a family's members.
pub data FamilyForm { family: Text, form: Form }

// What's left of a selector for one member, once the family's other members are set aside.
pub data Cover { member: Text, form: Form }

pub data Profile {
  // One for each family that the selector names and has no exclusion of.
  forms: List<FamilyForm> = [],
  // One for each member that it names.
  covers: List<Cover> = [],
}

pub type Profiler {
  tokens: read Tokens,
  rules: [Rule],
  families: read Families,
  members: Surroundings,
  excluded: Surroundings,
  resolver: Resolver,
  // What each rule that's been entered hands down, so that those inside it don't repeat the work.
  nests: Map<(Size, Reading), Nest> = Map(),
}

pub fn Profiler.new(
  tokens: Tokens,
  rules: [Rule],
  renames: Table,
  families: Families,
  excluders: [Excluder],
) -> Profiler {
  shut_out = excluders.flat_map(it => it.families.map(name => Mention { at: it.at, name }))
  Profiler {
    tokens,
    rules,
    families,
    members: Surroundings(rules, families.mentions, :top_level),
    excluded: Surroundings(rules, shut_out, :top_level),
    resolver: Resolver(renames),
  }
}

// Whether a selector, or anything around it, names a member. `run` is one of the subject's
// `selector_runs`, here and below.
pub fn Profiler.names_member(self, subject: Size, run: Run) -> Bool {
  @members.has_any(subject, run)
}

pub fn Profiler.profile(edit self, subject: Size, run: Run) -> Profile {
  members = @members.in_and_around(subject, run)
  parsed = @alone(subject, run)
  var profile = Profile {}, skipped = @excluded.in_and_around(subject, run)
  for member in members {
    family: Text = @families.family_of(member)
    profile.covers.push(Cover { member, form: @read(subject, parsed, :only(family, member)) })
    if not skipped.has(family) {
      profile.forms.push(FamilyForm { family, form: @read(subject, parsed, :form(family)) })
      skipped.add(family)
    }
  }

  profile
}

// Parses one selector apart from its list, which may name many more members than it does. Returns
// none for a scope.
fn Profiler.alone(self, subject: Size, run: Run) -> Selectors? {
  :style(list) = @rules[subject].prelude else return none
  selectors.parse(@tokens, run, list.lists[0][0].is_relative) catch _ {
    panic("its list was parsed")
  }
}

fn Profiler.read(edit self, subject: Size, selector: Selectors?, reading: Reading) -> Form {
  outer = @nest_around(subject, reading)
  if selector is some(parsed) { return @resolver.target(parsed, outer, reading) }

  (nest, root) = @resolver.enter(@rules[subject], subject, outer, reading)
  Form { context: nest.context, selector: root[0] }
}

// Goes outward to a rule that's been entered already, and then enters those inside that.
fn Profiler.nest_around(edit self, subject: Size, reading: Reading) -> Nest {
  var nest = Nest.top_level(), pending = List<(Size, Reading)>(), at = subject
  while stylesheet.outer_subject(@rules, at) is some(outer) {
    decreases at

    if outer >= at { panic("a rule comes after the one around it") }

    // All members share the work on rules that name none.
    key = (outer, if @members.around(at) is none { Reading.written } else { reading })
    if @nests.get(key) is some(known) {
      nest = known
      break
    }

    pending.push(key)
    at = outer
  }

  for _, key in reverse pending {
    (rule, rule_reading) = key
    (nest, _) = @resolver.enter(@rules[rule], rule, nest, rule_reading)
    @nests[key] = nest
  }

  nest
}
