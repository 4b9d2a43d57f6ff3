// Gives tokens one spelling, so that conditions and selectors' arguments can be compared as text.
// It evens out only what never has a meaning, so `red` and `#f00` stay different.

import ./names
import ./tokens { Run, Tokens }

// Names keep their case, since it matters in some, such as an animation's or a container's.
pub fn canonical(tokens: Tokens, run: Run) -> Text { words(tokens, run).join(" ") }

// The same, for a place where all of CSS's own names ignore case, such as a media query.
pub fn canonical_ignoring_case(tokens: Tokens, run: Run) -> Text {
  words(tokens, run).map(word => names.fold_case(word)).join(" ")
}

fn quoted(tokens: Tokens, at: Size) -> Text { "'{names.escape(tokens.meaning(at))}'" }

fn words(tokens: Tokens, run: Run) -> List<Text> {
  List.filled_by(run.end - run.start, index => word(tokens, run.start + index, run.end))
}

pub fn word(tokens: Tokens, at: Size, end: Size) -> Text {
  meaning = tokens.meaning(at)
  match tokens.items[at].kind {
    :name => names.escape(meaning)
    :function => "{names.escape(names.fold_case(meaning))}("
    :hash if meaning.parse_digits(16) is not none => "#{meaning.lower_ascii()}"
    :hash => "#{names.escape(meaning)}"
    :at_keyword => "@{names.escape(meaning)}"
    :string => quoted(tokens, at)
    :url => "url( {quoted(tokens, at)} )"
    :number => number(tokens, at)
    // `calc(1px + 2px)` is a sum, but `calc(1px+ 2px)` is a mistake.
    :mark('+' | '-') if is_between_spaces(tokens, at, end) => " {meaning} "
    :html_comment_mark | :broken | :mark(_) => tokens.written(at)
  }
}

fn number(tokens: Tokens, at: Size) -> Text {
  (amount, written_unit) = tokens.number_and_unit(at)
  amount.lower_ascii() + unit(written_unit)
}

// A first `e` is escaped, so that the unit `e3` doesn't look like an exponent.
pub fn unit(written: Str) -> Text {
  if written is "" | "%" { return written }

  name = names.escape(names.unescape(written).lower_ascii())
  if name.strip_prefix("e") is some(rest) { `\65 ` + rest } else { name }
}

fn is_between_spaces(tokens: Tokens, at: Size, end: Size) -> Bool {
  tokens.items[at].follows_space and at + 1 < end and tokens.items[at + 1].follows_space
}
