// Parses what comes before a rule's block: its selectors, or an at-keyword and what follows that.

import ./names
import ./selectors { Selectors }
import ./spelling
import ./tokens { Run, Tokens }

// Why a part of a stylesheet couldn't be parsed.
pub type Reason =
  // The rule's selectors break the grammar, or have a dot in an unknown pseudo-class's argument.
  | invalid_selector
  // It's not a property and a value, ends in a hack such as `\9`, or is where none can be.
  | invalid_declaration
  // The at-rule is a known one, but doesn't have that one's form.
  | invalid_at_rule
  // There's no telling which parts of this at-rule are selectors.
  | unknown_at_rule
  // The text ends before the rule does, as when a bracket or a comment is never closed.
  | unfinished

pub type Prelude =
  | style(Selectors)
  | condition(Text)    // Such as a media query, in its canonical spelling.
  | layer(List<Text>)  // The parts of a name such as `theme.buttons`.
  | anonymous_layer
  | scope(root: Selectors?, limit: Selectors?)

// Case matters in a container's name and in a document's URL.
pub type AtRule = query | query_with_case | layer | scope | statement | block_without_selectors

table at_rule_named(name: Str) -> AtRule? {
  "media" or "supports" or "starting-style" => :query
  "container" or "document"                 => :query_with_case
  "layer"                                   => :layer
  "scope"                                   => :scope
  "charset" or "import" or "namespace" or "custom-media" => :statement
  "keyframes" or "font-face" or "page" or "property" or "viewport" => :block_without_selectors
  "counter-style" or "font-feature-values" or "font-palette-values" => :block_without_selectors
  "color-profile" or "position-try" or "view-transition" or "function" => :block_without_selectors
  else                                      => none
}

pub fn at_rule_kind(tokens: Tokens, keyword: Size) -> AtRule? {
  name = tokens.meaning(keyword).lower_ascii()
  plain = names.without_vendor(name)
  at_rule_named(if plain is "keyframes" | "viewport" | "document" { plain } else { name })
}

pub fn selector_list(tokens: Tokens, run: Run, is_relative: Bool) -> Selectors {
  selectors.parse(tokens, run, is_relative) catch _ { fail Reason.invalid_selector }
}

// `run` begins with the at-keyword. Returns none for an at-rule that can't hold selectors.
pub fn at_rule(tokens: Tokens, run: Run, has_block: Bool, is_relative: Bool) -> Prelude? {
  name = tokens.meaning(run.start).lower_ascii()
  kind = at_rule_kind(tokens, run.start) else fail Reason.unknown_at_rule

  // This catches an `@import` that lacks its semicolon, and so swallows the next rule.
  if kind != :layer and has_block == (kind == :statement) { fail Reason.invalid_at_rule }

  rest = Run { start: run.start + 1, end: run.end }
  match kind {
    :query => :condition("{name} {spelling.canonical_ignoring_case(tokens, rest)}")
    :query_with_case => :condition("{name} {spelling.canonical(tokens, rest)}")
    :layer if has_block => {
      if rest.start == rest.end { :anonymous_layer } else { :layer(layer_name(tokens, rest)) }
    }
    :layer => {
      for part in tokens.split_at_commas(rest) { _ = layer_name(tokens, part) }
      none
    }
    :scope => scope(tokens, rest, is_relative)
    :statement | :block_without_selectors => {
      if may_have_class(tokens, rest) { fail Reason.invalid_at_rule }
      none
    }
  }
}

// Whether there's a dot, other than in an `@import`'s layer or condition.
fn may_have_class(tokens: Tokens, run: Run) -> Bool {
  var at = run.start
  while tokens.kind(at, run.end) is some(kind) {
    if kind == :mark('.') { return true }

    allows_dots = kind == :function and tokens.meaning(at).lower_ascii() is "layer" | "supports"
    at = if allows_dots { tokens.after(at) } else { at + 1 }
  }

  false
}

// Whitespace isn't allowed in a name, so `@layer base .btn {…}` has lost a semicolon.
fn layer_name(tokens: Tokens, run: Run) -> List<Text> {
  if tokens.kind(run.start, run.end) != :name { fail Reason.invalid_at_rule }

  var parts: List<Text> = [tokens.meaning(run.start)]
  for dot in run.start + 1..run.end by 2 {
    if tokens.adjacent_kind(dot, run.end) != :mark('.')
        or tokens.adjacent_kind(dot + 1, run.end) != :name {
      fail Reason.invalid_at_rule
    }

    parts.push(tokens.meaning(dot + 1))
  }

  parts
}

// Parses `(root) to (limit)`, where either half may be left out. The limit is relative to the root.
fn scope(tokens: Tokens, run: Run, is_relative: Bool) -> Prelude {
  var root: Selectors? = none, limit: Selectors? = none, at = run.start
  if tokens.kind(at, run.end) == :mark('(') {
    root = scope_boundary(tokens, at, is_relative)
    at = tokens.after(at)
  }

  if tokens.kind(at + 1, run.end) == :mark('(') and tokens.is_word(at, "to") {
    limit = scope_boundary(tokens, at + 1, is_relative: true)
    at = tokens.after(at + 1)
  }

  if at != run.end { fail Reason.invalid_at_rule }
  :scope(root, limit)
}

fn scope_boundary(tokens: Tokens, opener: Size, is_relative: Bool) -> Selectors {
  selector_list(tokens, tokens.inside(opener) else fail Reason.unfinished, is_relative)
}
