// Decides which class names to replace, and replaces them.

import ./locations { Location, Locator }
import ./names
import ./renames { Table }
import ./tokens { Run, Tokens }

// One class name that was replaced. The location leaves out its dot.
pub data Edit { location: Location, replacement: Text }

// `classes` has the indexes of the tokens that name classes.
pub fn plan(tokens: Tokens, classes: [Size], renames: Table, locator: Locator) -> List<Edit> {
  var edits = List<Edit>()
  for at in classes {
    new_name = renames.new_name(tokens.meaning(at)) else continue
    location = locator.locate(Run { start: at, end: at + 1 })
    edits.push(Edit { location, replacement: names.escape(new_name) })
  }

  edits
}

pub fn apply(css: Str, edits: [Edit]) -> Text {
  var rewritten = "", copied = 0
  for change in edits {
    rewritten.add(css[copied..change.location.start])
    rewritten.add(change.replacement)
    copied = change.location.end
  }

  rewritten.add(css[copied..])
  rewritten
}
