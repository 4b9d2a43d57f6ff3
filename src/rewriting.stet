// Decides which class names to replace, and replaces them.

import ./locations { Location, Locator }
import ./names
import ./renames { Table }
import ./tokens { Run, Tokens }

// One class name that was replaced. The location leaves out its dot.
pub data Edit { location: Location, replacement: Text }

// `classes` has the indexes of the tokens that name classes.
pub fn plan(tokens: Tokens, classes: [Size], renames: Table, locator: Locator) -> List<Edit> {
  var edits = List<Edit>()
  for at in classes {
    new_name = renames.new_name(tokens.meaning(at)) else continue
    location = locator.locate(Run { start: at, end: at + 1 })
    edits.push(Edit { location, replacement: names.escape(new_name) })
  }

  edits
}

// Returns the text from `start` on, with the edits made.
pub fn apply(css: Str, edits: [Edit], start: Size = 0) -> Text {
  var rewritten = "", copied = start
  for change in edits {
    rewritten.add(css[copied..change.location.start])
    rewritten.add(change.replacement)
    copied = change.location.end
  }

  rewritten.add(css[copied..])
  rewritten
}

// Returns one part of the text, with the edits made that are inside it.
pub fn excerpt(css: Str, edits: [Edit], part: Location) -> Text {
  first = edits.partition_point(change => change.location.start < part.start)
  count = edits[first..].partition_point(change => change.location.end <= part.end)
  apply(css[..part.end], edits[first..first + count], part.start)
}
