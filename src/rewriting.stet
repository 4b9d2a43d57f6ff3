// Decides which class names to replace, and replaces them.

import ./locations { Location, Locator }
import ./names
import ./renames { Table }
import ./selectors
import ./tokens { Run, Tokens, after_comments }

// One class name that was replaced. The location leaves out its dot.
pub data Edit { location: Location, replacement: Text }

// `classes` has the indexes of the tokens that name classes.
pub fn plan(classes: [Size], renames: Table, locator: Locator) -> List<Edit> {
  proved require every at in classes { selectors.is_class_name(locator.tokens, at) }
  claim every change in result {
    any at in classes { replaces_token(change, locator.tokens, at) }
  }

  claim every change in result {
    renames.new_name(replaced_name(locator.tokens.css, change)) is some(name)
      and change.replacement == names.escape(name)
  }

  claim every at in classes {
    if renames.new_name(locator.tokens.meaning(at)) is not none {
      any change in result { replaces_token(change, locator.tokens, at) }
    }
  }

  var edits = List<Edit>()
  for at in classes {
    new_name = renames.new_name(locator.tokens.meaning(at)) else continue
    location = locator.locate(Run { start: at, end: at + 1 })
    edits.push(Edit { location, replacement: names.escape(new_name) })
  }

  edits
}

pub fn replaced_name(css: Str, change: Edit) -> Text {
  names.unescape(css[change.location.start..change.location.end])
}

// A dot comes just before the edit, with nothing but comments between them.
pub spec fn follows_dot(css: [u8], change: Edit) -> Bool {
  any dot in 0..css.size {
    css[dot] == '.' and after_comments(css, dot + 1) == change.location.start
  }
}

pub spec fn replaces_token(change: Edit, tokens: Tokens, at: Int) -> Bool {
  tokens.items.get(at) is some(token)
    and change.location.start == token.start
    and change.location.end == token.end
}

// The bytes of `css` in `start..end`, with each edit's replacement in place of what it locates.
pub spec fn spliced(css: [u8], edits: [Edit], start: Int, end: Int) -> [u8] {
  last = edits.last() else return between(css, start, end)
  spliced(css, edits[..edits.size - 1], start, last.location.start)
    + last.replacement.bytes
    + between(css, last.location.end, end)
}

spec fn between(css: [u8], start: Int, end: Int) -> [u8] {
  if 0 <= start <= end <= css.size { css[start..end] } else { [] }
}

// Each edit ends before the next begins.
pub spec fn are_in_sequence(edits: [Edit]) -> Bool {
  every at in 1..edits.size { edits[at - 1].location.end <= edits[at].location.start }
}

// Returns the text from `start` on, with the edits made.
pub fn apply(css: Str, edits: [Edit], start: Size = 0) -> Text {
  require start <= css.size
  claim result.bytes == spliced(css, edits, start, css.size)
  claim are_in_sequence(edits)

  var rewritten = "", copied = start
  for at, change in edits {
    invariant every end in copied..css.size + 1 {
      spliced(css, edits[..at], start, end) == rewritten.bytes + css.bytes[copied..end]
    }

    rewritten.add(css[copied..change.location.start])
    rewritten.add(change.replacement)
    copied = change.location.end
  }

  rewritten.add(css[copied..])
  rewritten
}

// Returns one part of the text, with the edits made that are inside it.
pub fn excerpt(css: Str, edits: [Edit], part: Location) -> Text {
  first = edits.partition_point(change => change.location.start < part.start)
  count = edits[first..].partition_point(change => change.location.end <= part.end)
  apply(css[..part.end], edits[first..first + count], part.start)
}
