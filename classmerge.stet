// Replaces class names in a stylesheet, and reports the declarations that then compete or spread.

pub module

import ./src/attributes
import ./src/conflicts
import ./src/contests
import ./src/exclusions
import ./src/families { Families }
import ./src/forms { Profiler }
import ./src/gains
import ./src/locations { Locator }
import ./src/names
import ./src/outline
import ./src/preludes
import ./src/renames { Table }
import ./src/reporting { Reporter }
import ./src/rewriting
import ./src/spreads
import ./src/stylesheet
import ./src/tokens { Token, Tokens }
import ./src/usage { Usage }

pub type Rename = renames.Rename
pub type BadRename = renames.BadRename
pub type Flaw = renames.Flaw
pub type Location = locations.Location
pub type Edit = rewriting.Edit
pub type Conflict = conflicts.Conflict
pub type Contender = reporting.Contender
pub type Loser = conflicts.Loser
pub type Precedence = conflicts.Precedence
pub type AttributeSelector = attributes.AttributeSelector
pub type Gain = gains.Gain
pub type Exclusion = exclusions.Exclusion
pub type Reason = preludes.Reason

// A rule or a declaration that was copied untouched, so it may still have old class names.
pub data Unparsed { location: Location, reason: Reason }

// All of the token is inside one of the parts.
spec fn is_unparsed(token: Token, parts: [Unparsed]) -> Bool {
  any part in parts {
    part.location.start <= token.start and token.end <= part.location.end
  }
}

// The rewritten stylesheet, and the reports on it. Each list is in the order of the text.
pub data Merged {
  css: Text,
  edits: List<Edit>,
  conflicts: List<Conflict>,
  unparsed: List<Unparsed>,
  attribute_selectors: List<AttributeSelector>,
  gains: List<Gain>,
  exclusions: List<Exclusion>,
}

// Renames the classes in the selectors of `css`. Only a bad table makes it fail, and never bad CSS.
export fn merge(css: Str, rows: [Rename]) -> Merged fails BadRename {
  claim succeeds == renames.is_valid_table(rows)

  // No stylesheet makes it hang.
  claim terminates

  // Every byte outside the edits stays as it was.
  claim if succeeds {
    result.css.bytes == rewriting.spliced(css, result.edits, 0, css.size)
  }

  // The edits are in order and don't overlap, so making them neither drops nor repeats a byte.
  claim if succeeds { rewriting.are_in_sequence(result.edits) }

  // Each edit replaces some spelling of a row's old name with that row's new name.
  claim if succeeds {
    every change in result.edits {
      any row in rows {
        rewriting.replaced_name(css, change) == row.old_name
          and change.replacement == names.escape(row.new_name)
      }
    }
  }

  // Each edit begins just after a dot, so `btn` is never taken from `.big-btn` or `#btn`.
  claim if succeeds {
    every change in result.edits { rewriting.follows_dot(css, change) }
  }

  // No edit stops in the middle of a name, as it would if it took `btn` from `btn-large`.
  claim if succeeds {
    every change in result.edits { names.ends_name(css, change.location.end) }
  }

  // Each edit is of a class in a selector.
  claim if succeeds and Tokens(css) returns text {
    every change in result.edits {
      any at in 0..text.items.size {
        outline.is_class(text, at) and rewriting.replaces_token(change, text, at)
      }
    }
  }

  // Each class in a selector that the table renames is edited, or is in a part that's reported.
  claim if succeeds and Tokens(css) returns text {
    every at, token in text.items {
      if outline.is_class(text, at) and renames.is_renamed(rows, text.meaning(at)) {
        (any change in result.edits { rewriting.replaces_token(change, text, at) })
          or is_unparsed(token, result.unparsed)
      }
    }
  }

  // No edit touches what couldn't be parsed.
  claim if succeeds {
    every change in result.edits {
      every part in result.unparsed {
        change.location.end <= part.location.start or part.location.end <= change.location.start
      }
    }
  }

  // Each attribute selector that a row changes is reported, or is in a part that's unparsed.
  claim if succeeds and Tokens(css) returns text {
    every at, token in text.items {
      if outline.is_attribute(text, at) and attributes.first_change(text, at, rows) is not none {
        (any report in result.attribute_selectors {
          attributes.is_report_of(report, text, at, rows)
        }) or is_unparsed(token, result.unparsed)
      }
    }
  }

  // Nothing else is reported as one.
  claim if succeeds and Tokens(css) returns text {
    every report in result.attribute_selectors {
      any at in 0..text.items.size {
        outline.is_attribute(text, at) and attributes.is_report_of(report, text, at, rows)
      }
    }
  }

  // Each conflict has a loser, and its winner beats each loser in the way that's reported.
  claim if succeeds {
    every conflict in result.conflicts { conflicts.is_fairly_won(conflict) }
  }

  // Each side of a conflict is a declaration in the text, and is important just if that says so.
  claim if succeeds and Tokens(css) returns text {
    every conflict in result.conflicts { conflicts.quotes_the_text(conflict, text) }
  }

  claim if succeeds {
    every conflict in result.conflicts { conflicts.has_losers_in_order(conflict) }
  }

  // A declaration that's reported as unparsed never wins or loses.
  claim if succeeds {
    every conflict in result.conflicts {
      every part in result.unparsed {
        conflicts.is_outside(conflict, part.location.start, part.location.end)
      }
    }
  }

  // Each gain is of a declaration in the text, and names at least one member, in order.
  claim if succeeds and Tokens(css) returns text {
    every gain in result.gains { gains.is_well_formed(gain, text) }
  }

  // A declaration that's reported as unparsed is never gained.
  claim if succeeds {
    every gain in result.gains {
      every part in result.unparsed {
        gains.is_outside(gain, part.location.start, part.location.end)
      }
    }
  }

  claim if succeeds { gains.are_in_order(result.gains) }

  // Each merged class inside `:not()` or a scope's limit is reported, or is in an unparsed part.
  claim if succeeds and Tokens(css) returns text {
    every at, token in text.items {
      if outline.is_class(text, at)
          and outline.is_excluded(text, at)
          and renames.is_merged(rows, text.meaning(at)) {
        (any report in result.exclusions { exclusions.is_report_of(report, text, at) })
          or is_unparsed(token, result.unparsed)
      }
    }
  }

  // Each exclusion is in one of those places, and is an `&` or a class that the table names.
  claim if succeeds and Tokens(css) returns text {
    every report in result.exclusions {
      any at in 0..text.items.size {
        exclusions.is_report_of(report, text, at)
          and outline.is_excluded(text, at)
          and (text.items[at].kind == :mark('&')
            or (outline.is_class(text, at) and renames.is_named(rows, text.meaning(at))))
      }
    }
  }

  new_names = Table(rows)
  source = Tokens(css)
  locator = Locator(source)
  sheet = stylesheet.parse(source)
  edits = rewriting.plan(sheet.classes, new_names, locator)
  unparsed = sheet.skipped.map(part => {
    Unparsed { location: locator.locate(part.run), reason: part.reason }
  })

  attribute_selectors = attributes.affected(sheet.brackets, rows, locator)
  reporter = Reporter { tokens: source, locator, rules: sheet.rules, edits }
  usage = Usage(sheet.rules, new_names)
  contested = contests.find(source, sheet.rules, usage)
  prove every contest in contested {
    every part in sheet.skipped { contests.is_outside(contest.verdict, part.run) }
  }

  found = contested.map(contest => conflicts.describe(contest, reporter))
  families = Families(rows, source, sheet.classes)
  excluders = exclusions.find(source, sheet.rules, families)
  shut_out = excluders.map(excluder => exclusions.describe(excluder, locator))
  prove every at in sheet.classes {
    if outline.is_excluded(source, at) and renames.is_merged(rows, source.meaning(at)) {
      any report in shut_out { exclusions.is_report_of(report, source, at) }
    }
  }

  profiler = Profiler(source, sheet.rules, new_names, families, excluders)
  spreading = spreads.find(source, sheet.rules, usage, families, profiler)
  prove every spread in spreading {
    every part in sheet.skipped {
      stylesheet.are_apart(spread.winner.declaration.run, part.run)
    }
  }

  Merged {
    css: rewriting.apply(css, edits),
    edits,
    conflicts: found,
    unparsed,
    attribute_selectors,
    gains: gains.describe(spreading, reporter),
    exclusions: shut_out,
  }
}
