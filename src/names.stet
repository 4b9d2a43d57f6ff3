// Reads and writes CSS identifiers and their escapes, as CSS Syntax Level 3 defines them.

pub const whitespace = ascii_set(" \t\n\r\u{c}")
pub const newlines = ascii_set("\n\r\u{c}")

const replacement_character: Char = '\u{fffd}'
const max_hex_digits = 6

// CSS reads a NUL as U+FFFD, so it counts as a character beyond ASCII.
fn is_name_start(byte: u8) -> Bool { byte.is_letter() or byte == '_' or byte >= 0x80 or byte == 0 }

fn is_name_byte(byte: u8) -> Bool { is_name_start(byte) or byte.is_digit() or byte == '-' }

pub fn starts_escape(css: [u8], at: Size) -> Bool {
  at + 1 < css.size and css[at] == '\\' and not newlines.has(css[at + 1])
}

pub fn starts_name(css: [u8], at: Size) -> Bool {
  after_dash = if css.get(at) == '-' { at + 1 } else { at }
  byte = css.get(after_dash) else return false
  is_name_start(byte) or byte == '-' or starts_escape(css, after_dash)
}

fn hex_digits_end(css: [u8], start: Size) -> Size {
  var at = start
  while at < css.size and at < start + max_hex_digits and css[at].to_digit(16) is not none {
    at += 1
  }

  at
}

// Returns where the character at `at` ends. CSS reads CR LF as one character.
fn character_end(css: Str, at: Size) -> Size {
  if css.bytes[at..].starts_with("\r\n") { return at + 2 }

  var end = at + 1
  while end < css.size and not css.is_boundary(end) { end += 1 }
  end
}

// Returns where the escape ends whose backslash is at `at`. One whitespace character after
// hexadecimal digits is part of the escape, so `.\61 .b` is `.a.b`.
pub fn escape_end(css: Str, at: Size) -> Size {
  require at + 1 < css.size
  claim at + 1 < result <= css.size

  end = hex_digits_end(css, at + 1)
  if end == at + 1 or (end < css.size and whitespace.has(css[end])) {
    character_end(css, end)
  } else {
    end
  }
}

// No letter, digit, dash, underscore, escape, NUL or character beyond ASCII comes next.
pub spec fn ends_name(css: [u8], at: Int) -> Bool {
  css.get(at) is not some('a'..='z' | 'A'..='Z' | '0'..='9' | '-' | '_' | 0 | 0x80..=0xff)
    and (css.get(at) != '\\' or css.get(at + 1) is none | some('\n' | '\r' | 0x0c))
}

// Returns where the run of name characters and escapes ends that begins at `start`.
pub fn name_end(css: Str, start: Size) -> Size {
  require start <= css.size
  claim start <= result <= css.size
  claim if starts_name(css, start) { result > start }
  claim ends_name(css, result)

  var at = start
  while at < css.size {
    if is_name_byte(css[at]) {
      at += 1
    } else if starts_escape(css, at) {
      at = escape_end(css, at)
    } else {
      break
    }
  }

  at
}

// Returns what a name, or the inside of a string, stands for.
pub fn unescape(written: Str) -> Text {
  var plain = "", rest = written
  while rest.bytes.find('\\') is some(at) and at + 1 < rest.size {
    end = escape_end(rest, at)
    plain.add(rest[..at])
    plain.add(escape_meaning(rest[at + 1..end]))
    rest = rest[end..]
  }

  plain.add(rest)
  if plain.has(0) { plain.replace("\u{0}", "{replacement_character}") } else { plain }
}

// `body` is an escape without its backslash. An escaped newline only continues a string.
fn escape_meaning(body: Str) -> Text {
  code = body.trim_chars(whitespace).parse_digits(16) else return body.trim_chars(newlines)
  character = if code == 0 { none } else { Char.of(u32(code)) }
  "{character else replacement_character}"
}

// Writes a name as an identifier that reads back the same, whatever punctuation follows it.
pub fn escape(name: Str) -> Text {
  // One dash isn't an identifier, and two would make `-->` with a child combinator.
  if name == "-" or name == "--" { return "\\{name}" }

  var written = ""
  for character in name.chars {
    code = Int(character)
    would_start_number = character.is_digit() and (written == "" or written == "-")
    if would_start_number or code < 0x20 or code == 0x7f {
      written.add("\\{code.hex(1)} ")
    } else {
      if code < 0x80 and not is_name_byte(u8(code)) { written.push('\\') }
      written.push_char(character)
    }
  }

  written
}

// CSS's own words ignore case. The ones that an author makes up, such as `--Gap`, don't.
pub fn fold_case(name: Str) -> Text {
  if name.starts_with("--") { name } else { name.lower_ascii() }
}

// Turns `-webkit-keyframes` into `keyframes`.
pub fn without_vendor(name: Str) -> Str {
  (vendor, rest) = (name.strip_prefix("-") else return name).cut('-')
  if vendor.is_empty() { name } else { rest else name }
}

// Returns the words of a text, which has whitespace between them.
pub fn set_of(words: Str) -> Set<Text> { Set.of(words.words().map(word => "{word}")) }
