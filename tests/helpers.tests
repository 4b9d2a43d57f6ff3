// What several test files need: tables, stylesheets and lists of texts to try.

import classmerge { Merged, Rename, merge }

pub const two_families = "a>btn b>btn c>btn t>bar u>bar"

pub fn row(old_name: Str, new_name: Str) -> Rename { Rename { old_name, new_name } }

// Turns `a>b c>d` into two rows.
pub fn rows_of(pairs: Str) -> List<Rename> {
  pairs.words().map(pair => {
    (old_name, new_name) = pair.cut('>')
    row(old_name, new_name else panic("a row has two names"))
  })
}

pub fn merged(css: Str, pairs: Str = "a>btn b>btn") -> Merged { merge(css, rows_of(pairs)) }

// Merges a rule for `.a` and a rule for `.b`, which have these declarations.
pub fn against(first: Str, second: Str) -> Merged { merged(".a\{{first}}.b\{{second}}") }

// Turns `.a => .b` into `.a { .b { top: 0 } }`.
pub fn nested(preludes: Str) -> Text {
  preludes.replace("=>", `{`) + `{ top: 0 }` + `}`.repeat(preludes.count("=>"))
}

// Every list of at most `count` of the pieces.
pub fn lists_of(pieces: [Str], count: Size) -> List<List<Text>> {
  var lists: List<List<Text>> = [[]]
  for _ in 0..count {
    lists = [[]] + lists.flat_map(list => pieces.map(piece => list + ["{piece}"]))
  }

  lists
}

// Every text that's made of at most `count` of the pieces.
pub fn texts_of(pieces: [Str], count: Size) -> List<Text> {
  lists_of(pieces, count).map(list => list.join(""))
}
