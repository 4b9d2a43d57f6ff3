// Splits CSS into tokens, as CSS Syntax Level 3 does, and pairs its brackets. Whitespace and
// comments aren't tokens here: each token just says whether whitespace came before it.

import ./names

pub const byte_order_mark = "\u{feff}"
const digits = ascii_set("0123456789")

pub type Kind =
  | name
  | function  // A name and its opening parenthesis.
  | at_keyword
  | hash
  | string
  | url                // All of a `url(…)` that has no quotes.
  | number             // It includes any unit or percent sign.
  | html_comment_mark  // `<!--` or `-->`
  | broken             // A string, URL or comment that doesn't end as it should.
  | mark(u8)

// `closer` is the index of the token that closes this one, if it's a bracket that's ever closed.
pub data Token { kind: Kind, start: Size, end: Size, follows_space: Bool, closer: Size? = none }

// The tokens whose indexes are in `start..end`.
pub data Run { start: Size, end: Size }

pub type Tokens { pub readonly css: Str, pub readonly items: List<Token> }
  claim every token in @items { fits(token, @css) }
  claim are_in_order(@items)
  claim mark_their_spaces(@items, @css)
  claim have_later_closers(@items)
  claim are_nested(@items)

spec fn fits(token: Token, css: [u8]) -> Bool {
  token.start < token.end <= css.size
    and (token.kind != :name or names.ends_name(css, token.end))
    and (token.kind != :mark('.') or (css[token.start] == '.' and token.end == token.start + 1))
}

spec fn are_in_order(items: [Token]) -> Bool {
  every later in 0..items.size {
    every earlier in 0..later { items[earlier].end <= items[later].start }
  }
}

// Only comments come between two tokens, unless the second says that it follows whitespace.
spec fn mark_their_spaces(items: [Token], css: [u8]) -> Bool {
  every at in 1..items.size {
    items[at].follows_space or items[at].start == after_comments(css, items[at - 1].end)
  }
}

// Where the comments end that come one after another from `at`.
pub spec fn after_comments(css: [u8], at: Int) -> Int {
  decreases max(css.size - at, 0)

  if not appears_at(css, "/*", at) { return at }
  length = css[at + 2..].find_bytes("*/") else return at
  after_comments(css, at + 2 + length + 2)
}

spec fn have_later_closers(items: [Token]) -> Bool {
  every at, token in items {
    if token.closer is some(closer) { at < closer < items.size }
  }
}

// Whatever opens inside a pair of brackets is closed inside it.
spec fn are_nested(items: [Token]) -> Bool {
  every at, token in items {
    if token.closer is some(closer) {
      group_end(items, closer) == closer + 1
        and every inner in at + 1..closer { group_end(items, inner) <= closer }
    }
  }
}

// The index that follows a token, and all that it encloses if it's a bracket.
pub spec fn group_end(items: [Token], at: Int) -> Int {
  claim result > at

  token = items.get(at) else return at + 1
  if token.closer is some(closer) { return max(at, closer) + 1 }
  if token.kind is :function | :mark('(' | '[' | '{') { items.size } else { at + 1 }
}

// The index of the first of `marks` in `start..end` that's outside any brackets, or else `end`.
pub spec fn first_mark(items: [Token], start: Int, end: Int, marks: AsciiSet) -> Int {
  decreases max(end - start, 0)
  claim min(start, end) <= result <= end

  if start >= end { return end }
  if items.get(start)?.kind is some(:mark(mark)) and marks.has(mark) { return start }
  first_mark(items, group_end(items, start), end, marks)
}

pub fn Tokens.new(css: Str) -> Tokens {
  claim result.css == css
  claim terminates

  var items = List<Token>(), follows_space = false
  var at = if css.starts_with(byte_order_mark) { byte_order_mark.size } else { 0 }
  while at < css.size {
    invariant every token in items {
      fits(token, css) and token.end <= at and token.closer is none
    }

    invariant are_in_order(items)
    invariant if not follows_space and items.last() is some(last) {
      after_comments(css, last.end) == after_comments(css, at)
    }

    if names.whitespace.has(css[at]) {
      at += 1
      follows_space = true
    } else if comment_end(css, at) is some(end) {
      at = end
    } else {
      (kind, end) = scan_token(css, at)
      items.push(Token { kind, start: at, end, follows_space })
      at = end
      follows_space = false
    }
  }

  pair_brackets(edit items)
  Tokens { css, items }
}

// Returns the kind of the token at `at`, or none if that isn't before `end`.
pub fn Tokens.kind(self, at: Size, end: Size) -> Kind? {
  if at < end { @items[at].kind } else { none }
}

// The same, but also none if whitespace comes before the token.
pub fn Tokens.adjacent_kind(self, at: Size, end: Size) -> Kind? {
  kind = try @kind(at, end)
  if @items[at].follows_space { none } else { kind }
}

// Returns the index that follows a token, and all that it encloses if it's a bracket.
pub fn Tokens.after(self, at: Size) -> Size {
  claim at < result <= @items.size
  claim result == group_end(@items, at)
  claim every inner in at..result { group_end(@items, inner) <= result }

  token = @items[at]
  if token.closer is some(closer) { return closer + 1 }
  if closing_kind(token.kind) is none { at + 1 } else { @items.size }
}

// Returns the index of the first of `marks` that's outside any brackets, or else the run's end.
pub fn Tokens.find_mark(self, run: Run, marks: AsciiSet) -> Size {
  claim min(run.start, run.end) <= result <= run.end
  claim result == first_mark(@items, run.start, run.end, marks)

  var at = run.start
  while at < run.end {
    if @items[at].kind is :mark(mark) and marks.has(mark) { return at }
    at = @after(at)
  }

  run.end
}

// Returns the parts between the commas that are outside any brackets. A part may be empty.
pub fn Tokens.split_at_commas(self, run: Run) -> List<Run> {
  var parts = List<Run>(), start = run.start
  while start <= run.end {
    end = @find_mark(Run { start, end: run.end }, ",")
    parts.push(Run { start, end })
    start = end + 1
  }

  parts
}

// Returns what the bracket at `at` encloses, or none if it's never closed.
pub fn Tokens.inside(self, at: Size) -> Run? { Run { start: at + 1, end: try @items[at].closer } }

pub fn Tokens.written(self, at: Size) -> Str { @css[@items[at].start..@items[at].end] }

// Returns the text from a run's first token to its last.
pub fn Tokens.text_of(self, run: Run) -> Str {
  if run.start == run.end { "" } else { @css[@items[run.start].start..@items[run.end - 1].end] }
}

// Returns what a token stands for, without its escapes or the punctuation that marks its kind.
pub fn Tokens.meaning(self, at: Size) -> Text {
  written = @written(at)
  names.unescape(match @items[at].kind {
    :function => written[..written.size - 1]
    :at_keyword | :hash => written[1..]
    :string => written[1..written.size - 1]
    :url => without_padding(written[written.bytes.find_or_end('(') + 1..written.size - 1])
    :name | :number | :html_comment_mark | :broken | :mark(_) => written
  })
}

// Returns a function's name in lower case and without any vendor's prefix, or none for another
// token.
pub fn Tokens.function_name(self, at: Size) -> Text? {
  if @items[at].kind != :function { return none }

  // Most names have no prefix, and needn't be copied.
  name = @meaning(at).lower_ascii()
  if not name.starts_with("-") { return name }
  names.without_vendor(name)
}

// An escaped space at the end of a URL is part of it.
fn without_padding(padded: Str) -> Str {
  url = padded.trim_start_chars(names.whitespace)
  var end = 0
  while end < url.size and not names.whitespace.has(url[end]) {
    end = if names.starts_escape(url, end) { names.escape_end(url, end) } else { end + 1 }
  }

  url[..end]
}

// Splits a number token, as it's written, before any unit or percent sign.
pub fn Tokens.number_and_unit(self, at: Size) -> (Str, Str) {
  written = @written(at)
  end = number_end(written, 0) else panic("the token is a number")
  (written[..end], written[end..])
}

// Whether the token at `at` is one of CSS's own words, in any case.
pub fn Tokens.is_word(self, at: Size, word: Str) -> Bool {
  @items[at].kind == :name and @meaning(at).bytes.equals_no_case_ascii(word)
}

table closing_kind(opener: Kind) -> Kind? {
  :function or :mark('(') => :mark(')')
  :mark('[')              => :mark(']')
  :mark('{')              => :mark('}')
  else                    => none
}

// As in a browser, a bracket can close only the innermost open one, and is otherwise a stray mark.
fn pair_brackets(edit items: [Token]) {
  proved require every token in items { token.closer is none }
  claim have_later_closers(items)
  claim are_nested(items)
  claim every at, token in items { token == Token { ..(old items)[at], closer: token.closer } }

  var open = List<Size>()
  for at in 0..items.size {
    invariant every opener in open { opener < at and items[opener].closer is none }
    invariant every later in 0..open.size {
      every earlier in 0..later { open[earlier] < open[later] }
    }

    invariant every rest in at..items.size { items[rest].closer is none }
    invariant every done in 0..at { open.has(done) or group_end(items, done) <= at }

    if closing_kind(items[at].kind) is not none {
      open.push(at)
    } else if open.last() is some(opener) and closing_kind(items[opener].kind) == items[at].kind {
      items[opener].closer = at
      _ = open.pop()
    }
  }
}

// Returns none unless a comment starts at `at`, and is closed.
fn comment_end(css: [u8], at: Size) -> Size? {
  claim after_comments(css, at) == if result is some(end) { after_comments(css, end) } else { at }

  body = try css[at..].strip_prefix("/*")
  at + (try body.find_bytes("*/")) + "/**/".size
}

// Returns the kind of the token that starts at `at`, and where it ends.
fn scan_token(css: Str, at: Size) -> (Kind, Size) {
  require at < css.size
  claim at < result.1 <= css.size
  claim if result.0 == :name { names.ends_name(css, result.1) }
  claim if result.0 == :mark('.') { css[at] == '.' and result.1 == at + 1 }

  rest = css.bytes[at..]
  if rest.starts_with("/*") { return (:broken, css.size) }
  if rest.starts_with("<!--") { return (:html_comment_mark, at + 4) }
  if rest.starts_with("-->") { return (:html_comment_mark, at + 3) }
  if number_end(css, at) is some(end) { return (:number, unit_end(css, end)) }
  if names.starts_name(css, at) { return scan_word(css, at) }

  match css[at] {
    '"' | '\'' => scan_string(css, at)
    '@' if names.starts_name(css, at + 1) => (:at_keyword, names.name_end(css, at + 1))
    '#' if names.name_end(css, at + 1) > at + 1 => (:hash, names.name_end(css, at + 1))
    else => (:mark(css[at]), at + 1)
  }
}

fn has_digit_at(css: [u8], at: Size) -> Bool { at < css.size and css[at].is_digit() }

fn sign_end(css: [u8], at: Size) -> Size {
  if css.get(at) is some('+' | '-') { at + 1 } else { at }
}

fn number_end(css: [u8], start: Size) -> Size? {
  first_digit = sign_end(css, start)
  var at = css.skip(first_digit, digits)
  if css.get(at) == '.' and has_digit_at(css, at + 1) { at = css.skip(at + 1, digits) }
  if at == first_digit { return none }

  exponent = sign_end(css, at + 1)
  has_exponent = css.get(at) is some('e' | 'E') and has_digit_at(css, exponent)
  if has_exponent { css.skip(exponent, digits) } else { at }
}

// Whether all of `text` is one number, with no unit.
pub fn is_number(text: Str) -> Bool { number_end(text, 0) == text.size }

fn unit_end(css: Str, at: Size) -> Size {
  if css.get(at) == '%' { return at + 1 }
  if names.starts_name(css, at) { names.name_end(css, at) } else { at }
}

fn scan_word(css: Str, start: Size) -> (Kind, Size) {
  end = names.name_end(css, start)
  if css.get(end) != '(' { return (:name, end) }

  argument = css.bytes.skip(end + 1, names.whitespace)
  is_url = names.unescape(css[start..end]).lower_ascii() == "url"
  if is_url and css.get(argument) is not some('"' | '\'') { return scan_url(css, argument) }
  (:function, end + 1)
}

// A URL without quotes runs to the next `)`, even if it's broken. It can't hold a comment.
fn scan_url(css: Str, start: Size) -> (Kind, Size) {
  var at = start, kind = Kind.url
  while at < css.size {
    if css[at] == ')' { return (kind, at + 1) }

    if names.starts_escape(css, at) {
      at = names.escape_end(css, at)
    } else if names.whitespace.has(css[at]) {
      at = css.bytes.skip(at + 1, names.whitespace)
      if css.get(at) != ')' { kind = :broken }
    } else {
      if css[at] is '"' | '\'' | '(' | '\\' | 1..=0x1f | 0x7f { kind = :broken }
      at += 1
    }
  }

  (:broken, css.size)
}

// A string that isn't closed stops at the end of its line.
fn scan_string(css: Str, start: Size) -> (Kind, Size) {
  var at = start + 1
  while at < css.size and not names.newlines.has(css[at]) {
    if css[at] == css[start] { return (:string, at + 1) }
    at = if css[at] == '\\' and at + 1 < css.size { names.escape_end(css, at) } else { at + 1 }
  }

  (:broken, at)
}
