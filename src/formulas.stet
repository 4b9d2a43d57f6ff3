// Reads the An+B formula in `:nth-child()` and the like, as CSS Syntax Level 3 defines it.

import ./numbers { canonical_integer }
import ./spelling
import ./tokens { Run, Tokens }

// Returns a spelling that's the same for all the ways to write a formula, or none if it's invalid.
pub fn canonical(tokens: Tokens, run: Run) -> Text? {
  spelled = spelling.canonical_ignoring_case(tokens, run)

  // The sign of `+n` is a token of its own, but no whitespace may follow it.
  is_sign_adjacent = tokens.adjacent_kind(run.start + 1, run.end) == :name
  text: Str = match spelled {
    "odd" => "2n+1"
    "even" => "2n"
    _ if spelled.starts_with("+ n") and is_sign_adjacent => spelled.trim_prefix("+ ")
    else => spelled
  }

  (before_n, after_n) = text.cut('n')
  rest = after_n else return "+0n{try canonical_integer(text)}"
  step = try canonical_integer(if before_n is "" | "-" { before_n + "1" } else { before_n })
  "{step}n{try offset(rest.trim())}"
}

// What follows the `n` needs a sign, which may stand apart from its digits.
fn offset(text: Str) -> Text? {
  if text.is_empty() { return "+0" }
  if text[0] is '+' | '-' { canonical_integer(text[..1] + text[1..].trim()) } else { none }
}
