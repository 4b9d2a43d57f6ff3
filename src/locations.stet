// Turns runs of tokens into places that a person or a tool can find.

import ./tokens { Run, Tokens, byte_order_mark }

// A part of the text that was passed in. `start..end` are its bytes. `line` and `column` say where
// it starts, counting from 1, and a column counts characters.
pub data Location { start: Size, end: Size, line: Size, column: Size }

// `uncounted` has the offset of each byte that doesn't begin a column. With it, finding a column
// doesn't take a pass over its line, which in minified CSS is the whole file.
pub type Locator {
  pub readonly tokens: read Tokens,
  line_starts: List<Size>,
  uncounted: List<Size>,
}

pub fn Locator.new(tokens: Tokens) -> Locator {
  css = tokens.css
  var line_starts: List<Size> = [0], uncounted = List<Size>()
  if css.starts_with(byte_order_mark) { uncounted.push(0) }
  for at, byte in css.bytes {
    if byte == '\n' or (byte == '\r' and css.get(at + 1) != '\n') { line_starts.push(at + 1) }
    if not css.is_boundary(at) { uncounted.push(at) }
  }

  Locator { tokens, line_starts, uncounted }
}

pub fn Locator.locate(self, run: Run) -> Location {
  start = @tokens.items[run.start].start
  line = count_below(@line_starts, start + 1)
  column = @characters_before(start) - @characters_before(@line_starts[line - 1]) + 1
  Location { start, end: @tokens.items[run.end - 1].end, line, column }
}

fn Locator.characters_before(self, offset: Size) -> Int { offset - count_below(@uncounted, offset) }

fn count_below(offsets: [Size], limit: Int) -> Size { offsets.partition_point(at => at < limit) }
