const pieces: List<Text> = ["a", "é", "😀", ",", " ", "\t", "\u{c}", "\n", "\r", "\r\n", "/*\n*/"]

test "a line and a column count what comes before them" (has_mark: Bool, picks: [u8]) {
  mark = if has_mark { byte_order_mark } else { "" }
  css = mark + picks.map(pick => pieces[Int(pick) % pieces.size]).join("")
  tokens = Tokens(css)
  locator = Locator(tokens)
  for at in 0..tokens.items.size {
    location = locator.locate(Run { start: at, end: at + 1 })
    before = css[mark.size..location.start].replace("\r\n", "\n").replace("\r", "\n")
    lines = before.split('\n').list()
    expect location.line == lines.size
    expect location.column == lines[lines.size - 1].char_count() + 1
  }
}
