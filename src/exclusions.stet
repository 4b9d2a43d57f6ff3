// Finds the members that will shut out their whole families, as `b` does in `.a:not(.b)`.

import ./families { Families, Mention }
import ./locations { Location, Locator }
import ./outline
import ./stylesheet { Rule }
import ./surroundings { Surroundings }
import ./tokens { Run, Tokens, group_end }

// A member's name inside `:not()` or a scope's limit, or an `&` inside `:not()` that stands for a
// selector with a member in it.
pub data Exclusion {
  // It leaves out a class's dot.
  location: Location,
  // The name or the `&`, as it was written.
  written: Text,
}

// A token that shuts out some families.
pub data Excluder { at: Size, families: List<Text> }

// Brackets whose selectors say what isn't matched.
type Barrier = negation | limit

// Returns them in the order of the text.
pub fn find(tokens: Tokens, rules: [Rule], families: Families) -> List<Excluder> {
  claim every mention in families.mentions {
    if outline.is_excluded(tokens, mention.at) {
      any excluder in result { excluder.at == mention.at }
    }
  }

  claim every excluder in result {
    excluder.at < tokens.items.size
      and outline.is_excluded(tokens, excluder.at)
      and (tokens.items[excluder.at].kind == :mark('&')
        or any mention in families.mentions { mention.at == excluder.at })
  }

  if families.mentions.is_empty() { return [] }

  barriers = barriers_around(tokens)
  named = families.mentions.map(it => Mention { at: it.at, name: families.family_of(it.name) })
  var found = named
    .filter(mention => barriers[mention.at] is not none)
    .map(mention => Excluder { at: mention.at, families: [mention.name] })

  parents = Surroundings(rules, named, :nearest_scope)
  for index, rule in rules {
    if rule.subject != index { continue }

    in_parent = parents.around(index) else continue
    for at in rule.run.start..rule.run.end {
      // In a limit, `&` is the scope's root.
      if tokens.items[at].kind == :mark('&') and barriers[at] == :negation {
        found.push(Excluder { at, families: in_parent.keys() })
      }
    }
  }

  found.sort_by(excluder => excluder.at)
  found
}

pub spec fn is_report_of(report: Exclusion, tokens: Tokens, at: Int) -> Bool {
  tokens.items.get(at) is some(token)
    and report.location.start == token.start
    and report.location.end == token.end
}

pub fn describe(excluder: Excluder, locator: Locator) -> Exclusion {
  claim is_report_of(result, locator.tokens, excluder.at)

  Exclusion {
    location: locator.locate(Run { start: excluder.at, end: excluder.at + 1 }),
    written: locator.tokens.written(excluder.at),
  }
}

// Returns the outermost barrier that each token is in.
fn barriers_around(tokens: Tokens) -> List<Barrier?> {
  claim result.size == tokens.items.size
  claim every at, barrier in result { (barrier is not none) == outline.is_excluded(tokens, at) }

  var found = List<Barrier?>(), current: Barrier? = none, end = 0
  for at in 0..tokens.items.size {
    invariant every opener in 0..at {
      if outline.opens_exclusion(tokens, opener) { group_end(tokens.items, opener) <= end }
    }

    invariant end == 0
      or (current is not none and any opener in 0..at {
        outline.opens_exclusion(tokens, opener)
          and group_end(tokens.items, opener) == end
          and every inner in opener..end { group_end(tokens.items, inner) <= end }
      })

    found.push(if at < end { current } else { none })
    if at >= end and barrier_at(tokens, at) is some(barrier) {
      (current, end) = (barrier, tokens.after(at))
    }
  }

  found
}

// Among selectors that were parsed, only a scope's limit has `to (` before a class.
fn barrier_at(tokens: Tokens, at: Size) -> Barrier? {
  claim (result is not none) == outline.opens_exclusion(tokens, at)

  match tokens.items[at].kind {
    :function if tokens.function_name(at) == "not" => :negation
    :mark('(') if at > 0 and tokens.is_word(at - 1, "to") => :limit
    else => none
  }
}
