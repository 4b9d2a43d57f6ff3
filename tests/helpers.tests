// What several test files need: tables, stylesheets, short forms of reports, and texts to try.

import classmerge { Contender, Merged, Rename, merge }

pub const two_families = "a>btn b>btn c>btn t>bar u>bar"

pub fn row(old_name: Str, new_name: Str) -> Rename { Rename { old_name, new_name } }

// Turns `a>b c>d` into two rows.
pub fn rows_of(pairs: Str) -> List<Rename> {
  pairs.words().map(pair => {
    (old_name, new_name) = pair.cut('>')
    row(old_name, new_name else panic("a row has two names"))
  })
}

pub fn merged(css: Str, pairs: Str = "a>btn b>btn") -> Merged { merge(css, rows_of(pairs)) }

// Merges a rule for `.a` and a rule for `.b`, which have these declarations.
pub fn against(first: Str, second: Str) -> Merged { merged(".a\{{first}}.b\{{second}}") }

// Each is like `@media x / .btn top: .b 2 beats .a 1 by order`.
pub fn conflicts_of(result: Merged) -> List<Text> {
  result.conflicts.map(conflict => {
    path = (conflict.enclosing + [conflict.selector]).join(" / ")
    losers = conflict.losers.map(loser => "{side(loser.contender)} by {loser.lost_by.name}")
    "{path} {conflict.property}: {side(conflict.winner)} beats {losers.join(", ")}"
  })
}

pub fn conflicts_in(css: Str) -> List<Text> { conflicts_of(merged(css, two_families)) }

pub fn side(contender: Contender) -> Text { "{contender.selector} {contender.value}" }

// Each is like `.a top:0 for b c`, and `; ` comes between them.
pub fn gains_of(result: Merged) -> Text {
  lines = result.gains.map(gain => {
    Contender { selector, property, value, .. } = gain.winner
    "{selector} {property}:{value} for {gain.members.join(" ")}"
  })

  lines.join("; ")
}

// Turns `.a => .b` into `.a { .b { top: 0 } }`.
pub fn nested(preludes: Str) -> Text {
  preludes.replace("=>", `{`) + `{ top: 0 }` + `}`.repeat(preludes.count("=>"))
}

// Every list of at most `count` of the pieces.
pub fn lists_of(pieces: [Str], count: Size) -> List<List<Text>> {
  var lists: List<List<Text>> = [[]]
  for _ in 0..count {
    lists = [[]] + lists.flat_map(list => pieces.map(piece => list + ["{piece}"]))
  }

  lists
}

// Every text that's made of at most `count` of the pieces.
pub fn texts_of(pieces: [Str], count: Size) -> List<Text> {
  lists_of(pieces, count).map(list => list.join(""))
}
