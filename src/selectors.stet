// Parses selector lists. It checks their grammar, but accepts a pseudo-class of any name.

import ./formulas
import ./names
import ./outline
import ./spelling
import ./tokens { Kind, Run, Tokens, group_end }

pub type Simple =
  | class(Text)
  | parent  // `&`
  | scope  // `:scope`
  | with_list(name: Text, list: Size)  // Such as `:not(…)`. It has an index in Selectors.lists.
  | other(Text)  // In a spelling that's the same for all the ways to write it.

// A pseudo-element counts as a combinator, since what follows it describes another element.
pub type Combinator =
  | descendant
  | child
  | next_sibling
  | later_sibling
  | column
  | deep
  | pseudo_element

// The first Compound of a selector has `descendant`, unless it's written with another. A `*` adds
// nothing to `simples`.
pub data Compound { combinator: Combinator, simples: List<Simple> }

pub data Selector { run: Run, is_relative: Bool, compounds: List<Compound> }

// The first list is the outermost. Each other is an argument in one that comes before it, so that
// no depth of nesting needs recursion.
pub data Selectors { lists: List<List<Selector>> }

// In order, these are `=`, `~=`, `|=`, `^=`, `$=` and `*=`.
pub type Operator = equals | has_word | dash_match | starts_with | ends_with | contains

// `value` has no escapes or quotes. `flag` is `i`, `s` or empty.
pub data Comparison { operator: Operator, value: Text, flag: Text }

// Such as `[href]` or `[type="a" i]`. `name` is in its canonical spelling, with any namespace.
pub data Attribute { name: Text, comparison: Comparison? }

pub data Invalid {}

// A relative selector may begin with a combinator, as it does in a nested rule.
pub fn parse(tokens: Tokens, run: Run, is_relative: Bool) -> Selectors {
  var parser = Parser { tokens, pending: [PendingList { run, is_relative }] }
  var lists = List<List<Selector>>()
  while lists.size < parser.pending.size {
    decreases tokens.items.size + 1 - lists.size

    if lists.size > tokens.items.size { panic("each inner list has a bracket of its own") }
    lists.push(parser.list(parser.pending[lists.size]))
  }

  Selectors { lists }
}

// Returns the index of each token that's a class's name, in selectors that `parse` accepts.
pub fn class_names(tokens: Tokens, run: Run) -> List<Size> {
  claim every at in result { run.start <= at < run.end and is_class_name(tokens, at) }
  claim every at in run.start..run.end {
    result.has(at)
      == (outline.is_in_selector_after(tokens, run.start, at) and is_class_name(tokens, at))
  }

  selector_tokens(tokens, run).filter(at => {
    at > 0
      and tokens.items[at - 1].kind == :mark('.')
      and tokens.adjacent_kind(at, run.end) == :name
  })
}

// Returns the index of each `[`, in the same places.
pub fn brackets(tokens: Tokens, run: Run) -> List<Size> {
  claim every at in result { run.start <= at < run.end }
  claim every at in run.start..run.end {
    result.has(at)
      == (outline.is_in_selector_after(tokens, run.start, at)
        and tokens.items.get(at)?.kind == :mark('['))
  }

  selector_tokens(tokens, run).filter(at => tokens.items[at].kind == :mark('['))
}

// Returns the index of each token that isn't in a view transition's parentheses.
fn selector_tokens(tokens: Tokens, run: Run) -> List<Size> {
  claim every at in result { run.start <= at < run.end }
  claim every at in run.start..run.end {
    result.has(at) == outline.is_in_selector_after(tokens, run.start, at)
  }

  var found = List<Size>(), at = run.start
  while at < run.end {
    invariant every opener in run.start..at {
      group_end(tokens.items, opener) <= at or argument_of(tokens, opener) != :transition
    }

    invariant every done in found {
      done < min(at, run.end) and outline.is_in_selector_after(tokens, run.start, done)
    }

    found.push(at)
    at = if argument_of(tokens, at) == :transition { tokens.after(at) } else { at + 1 }
  }

  found
}

pub spec fn is_class_name(tokens: Tokens, at: Int) -> Bool {
  0 < at < tokens.items.size
    and tokens.items[at - 1].kind == :mark('.')
    and tokens.items[at].kind == :name
    and not tokens.items[at].follows_space
}

// What a pseudo-class or a pseudo-element has in its parentheses.
pub type Argument =
  | selectors
  | relative_selectors
  | position    // `2n+1`, and perhaps `of` and selectors.
  | transition  // Here `.card` is a view-transition-class, and not an element's.
  | unknown     // It may not have a dot.

// Returns none unless the token at `at` is a function.
pub fn argument_of(tokens: Tokens, at: Size) -> Argument? {
  name = try tokens.function_name(at)
  match name {
    "is" | "where" | "not" | "matches" | "any" | "current" | "past" | "future" => :selectors
    "host" | "host-context" | "slotted" | "cue" | "cue-region" | "global" | "local" => :selectors
    "has" | "deep" | "v-deep" => :relative_selectors
    // The rest are only known without a vendor's prefix.
    _ if tokens.meaning(at).starts_with("-") => :unknown
    _ if name.starts_with("nth-") => :position
    _ if name.starts_with("view-transition-") => :transition
    else => :unknown
  }
}

data PendingList { run: Run, is_relative: Bool }

// `at..end` are the tokens that are left of the selector that's being read.
type Parser { tokens: read Tokens, pending: List<PendingList>, at: Size = 0, end: Size = 0 }

fn Parser.list(edit self, list: PendingList) -> List<Selector> {
  @tokens.split_at_commas(list.run).map(run => @selector(run, list.is_relative))
}

fn Parser.selector(edit self, run: Run, is_relative: Bool) -> Selector {
  (@at, @end) = (run.start, run.end)
  first = if is_relative { @combinator() } else { Combinator.descendant }
  var compounds = @compounds(first)
  while @at < @end {
    decreases @end - @at

    combinator = @combinator()
    if combinator == :descendant and @adjacent(0) is not none { fail Invalid {} }
    compounds.append(@compounds(combinator))
  }

  Selector { run, is_relative, compounds }
}

fn Parser.combinator(edit self) -> Combinator {
  claim @end == old @end and @at >= old @at

  if @eat([">", ">", ">"]) or @eat(["/", "deep", "/"]) { return :deep }
  if @eat([">"]) { return :child }
  if @eat(["+"]) { return :next_sibling }
  if @eat(["~"]) { return :later_sibling }
  if @eat(["|", "|"]) { :column } else { :descendant }
}

// Reads up to the next combinator. That's one Compound, and one more for each pseudo-element.
fn Parser.compounds(edit self, combinator: Combinator) -> List<Compound> {
  claim if succeeds { @end == old @end and @at > old @at }

  start = @at
  var done = List<Compound>(), current = Compound { combinator, simples: [] }
  if @qualified_name() is some(element) and element != "*" { current.simples.push(:other(element)) }

  while @at == start or @adjacent(0) is not (none | some(:mark('>' | '+' | '~' | '|' | '/'))) {
    if @eat([":", ":"]) or (@is_at_legacy_pseudo_element() and @eat([":"])) {
      done.push(current)
      current = Compound { combinator: :pseudo_element, simples: [@pseudo("::")] }
    } else {
      current.simples.push(@simple())
    }
  }

  done.push(current)
  done
}

// These four may be written with one colon.
fn Parser.is_at_legacy_pseudo_element(self) -> Bool {
  @peek() == :mark(':')
    and @adjacent(1) == :name
    and @tokens.meaning(@at + 1).lower_ascii() is "before" | "after" | "first-line" | "first-letter"
}

fn Parser.simple(edit self) -> Simple {
  kind = @peek() else fail Invalid {}
  at = @advance()
  match kind {
    :mark('.') if @adjacent(0) == :name => :class(@name())
    :mark('&') => :parent
    :mark(':') => @pseudo(":")
    :mark('[') => :other(attribute(@tokens, at).spelled())
    :hash if names.starts_name(@tokens.written(at), 1) => :other("#{@tokens.meaning(at)}")
    else => fail Invalid {}
  }
}

// Reads what follows the colons of a pseudo-class or a pseudo-element.
fn Parser.pseudo(edit self, colons: Str) -> Simple {
  if @adjacent(0) is not some(:name | :function) { fail Invalid {} }

  at = @advance()
  name = colons + names.escape(names.fold_case(@tokens.meaning(at)))
  if name == ":scope" and @tokens.items[at].kind == :name { return :scope }

  argument = argument_of(@tokens, at) else return :other(name)
  inside = @tokens.inside(at) else fail Invalid {}
  match argument {
    :selectors => @with_list(name, inside, is_relative: false)
    :relative_selectors => @with_list(name, inside, is_relative: true)
    :position => @position(name, inside)
    :transition => :other("{name}({spelling.canonical(@tokens, inside)})")
    :unknown => :other("{name}({classless(@tokens, inside)})")
  }
}

fn Parser.with_list(edit self, name: Str, run: Run, is_relative: Bool) -> Simple {
  if run.start == run.end and name is ":is" | ":where" { return :other("{name}()") }

  @pending.push(PendingList { run, is_relative })
  :with_list(name, @pending.size - 1)
}

fn Parser.position(edit self, name: Str, inside: Run) -> Simple {
  var of = inside.start
  while of < inside.end and not @tokens.is_word(of, "of") { of += 1 }

  formula = formulas.canonical(@tokens, Run { start: inside.start, end: of }) else fail Invalid {}
  if of == inside.end { return :other("{name}({formula})") }
  if name is not ":nth-child" | ":nth-last-child" { fail Invalid {} }
  @with_list("{name}({formula})", Run { start: of + 1, end: inside.end }, is_relative: false)
}

// Spells an argument that isn't known to hold selectors. If it has a dot, then either renaming what
// follows or leaving it would be a guess, so this fails.
fn classless(tokens: Tokens, run: Run) -> Text {
  if tokens.items[run.start..run.end].any(token => token.kind is :mark('.') | :broken) {
    fail Invalid {}
  }

  spelling.canonical(tokens, run)
}

// Reads the attribute selector whose `[` is at `at`.
pub fn attribute(tokens: Tokens, at: Size) -> Attribute {
  inside = tokens.inside(at) else fail Invalid {}
  var parser = Parser { tokens, pending: [], at: inside.start, end: inside.end }
  name = parser.qualified_name() else fail Invalid {}
  if tokens.items[parser.at - 1].kind == :mark('*') { fail Invalid {} }
  if parser.peek() is none { return Attribute { name, comparison: none } }

  operator = parser.operator() else fail Invalid {}
  if parser.peek() is not some(:name | :string) { fail Invalid {} }

  value = tokens.meaning(parser.advance())
  flag = if parser.peek() == :name { parser.name().lower_ascii() } else { "" }
  if flag is not "" | "i" | "s" or parser.peek() is not none { fail Invalid {} }
  Attribute { name, comparison: Comparison { operator, value, flag } }
}

fn Parser.operator(edit self) -> Operator? {
  if @eat(["="]) { return :equals }
  if @eat(["~", "="]) { return :has_word }
  if @eat(["|", "="]) { return :dash_match }
  if @eat(["^", "="]) { return :starts_with }
  if @eat(["$", "="]) { return :ends_with }
  if @eat(["*", "="]) { :contains } else { none }
}

fn Attribute.spelled(self) -> Text {
  Comparison { operator, value, flag } = @comparison else return "[{@name}]"
  "[{@name} {operator.name} '{names.escape(value)}'{flag}]"
}

// Reads an element's or an attribute's name, with any namespace, as in `a`, `*`, `svg|a` or `|a`.
fn Parser.qualified_name(edit self) -> Text? {
  var namespace = ""
  if is_name_or_star(@peek()) and @adjacent(1) == :mark('|') and is_name_or_star(@adjacent(2)) {
    namespace = @name_or_star()
  }

  if is_name_or_star(@adjacent(1)) and @eat(["|"]) { namespace.add("|") }
  if is_name_or_star(@peek()) { namespace + @name_or_star().lower_ascii() } else { none }
}

fn is_name_or_star(kind: Kind?) -> Bool { kind is some(:name | :mark('*')) }

fn Parser.name_or_star(edit self) -> Text {
  if @eat(["*"]) { "*" } else { names.escape(@name()) }
}

fn Parser.name(edit self) -> Text {
  at = @advance()
  @tokens.meaning(at)
}

fn Parser.peek(self) -> Kind? { @tokens.kind(@at, @end) }

// Returns the kind of the token that's `ahead` of the next, unless whitespace comes before it.
fn Parser.adjacent(self, ahead: Size) -> Kind? { @tokens.adjacent_kind(@at + ahead, @end) }

// Passes the next token, with all that it encloses, and returns its index.
fn Parser.advance(edit self) -> Size { replace(edit @at, @tokens.after(@at)) }

// Passes the given tokens, if they come next with no whitespace between them.
fn Parser.eat(edit self, expected: [Str]) -> Bool {
  for ahead, written in expected {
    kind = if ahead == 0 { @peek() } else { @adjacent(ahead) }
    if kind is none or @tokens.written(@at + ahead) != written { return false }
  }

  @at += expected.size
  true
}
