// Says where a stylesheet's selectors are, for the claims on `merge`. It goes only by brackets,
// semicolons and a few names, and doesn't ask the parser, which is proved to agree with it.

import ./names
import ./preludes { at_rule_kind }
import ./selectors
import ./tokens { Tokens, first_mark, group_end }

// The parser has its own copy of this, so that a slip in one doesn't change the other.
const semicolon_or_block = ascii_set(";\{")

// The token at `at` is a class's name in a selector, whether or not that selector is valid.
pub spec fn is_class(tokens: Tokens, at: Int) -> Bool {
  is_in_selector(tokens, at) and selectors.is_class_name(tokens, at)
}

// The same, for the `[` of an attribute selector.
pub spec fn is_attribute(tokens: Tokens, at: Int) -> Bool {
  is_in_selector(tokens, at) and tokens.items.get(at)?.kind == :mark('[')
}

// The token at `at` is inside `not(…)`, or `to (…)` as in a scope's limit.
pub spec fn is_excluded(tokens: Tokens, at: Int) -> Bool {
  opaque

  at < tokens.items.size and any opener in 0..at {
    at < group_end(tokens.items, opener) and opens_exclusion(tokens, opener)
  }
}

pub spec fn opens_exclusion(tokens: Tokens, at: Int) -> Bool {
  require 0 <= at < tokens.items.size

  kind = tokens.items[at].kind
  (kind == :function and names.without_vendor(tokens.meaning(at).lower_ascii()) == "not")
    or (kind == :mark('(') and at > 0 and tokens.is_word(at - 1, "to"))
}

// The token at `at` is in a style rule's selectors, or in a scope's prelude.
pub spec fn is_in_selector(tokens: Tokens, at: Int) -> Bool {
  is_in_selector_among(tokens, 0, tokens.items.size, is_nested: false, at: at)
}

// The same, where `start..end` are the rules and declarations that are left of one block.
pub spec fn is_in_selector_among(
  tokens: Tokens,
  start: Int,
  end: Int,
  is_nested: Bool,
  at: Int,
) -> Bool {
  decreases max(at + 1 - start, 0)

  if not (0 <= start <= at < end <= tokens.items.size) { return false }

  first = tokens.items[start].kind
  is_filler = if is_nested { first == :mark(';') } else { first == :html_comment_mark }
  if is_filler {
    return is_in_selector_among(tokens, start + 1, end, is_nested, at)
  }

  ending = head_end(tokens, start, end, is_nested)
  if ending == end { return false }

  next = group_end(tokens.items, ending)
  if at >= next {
    return is_in_selector_among(tokens, next, end, is_nested, at)
  }

  if tokens.items[ending].kind != :mark('{') { return false }
  if at < ending {
    return has_selectors(tokens, start) and is_in_selector_after(tokens, start, at)
  }

  block_end = tokens.items[ending].closer else end
  holds_rules(tokens, start) and is_in_selector_among(tokens, ending + 1, block_end, true, at)
}

// The same, in selectors that begin at `start`.
pub spec fn is_in_selector_after(tokens: Tokens, start: Int, at: Int) -> Bool {
  0 <= start <= at < tokens.items.size and every opener in start..at {
    group_end(tokens.items, opener) <= at or selectors.argument_of(tokens, opener) != :transition
  }
}

// The index of an item's opening brace or its semicolon, or `end` if it has neither.
pub spec fn head_end(tokens: Tokens, start: Int, end: Int, is_nested: Bool) -> Int {
  opaque

  require 0 <= start < end <= tokens.items.size
  claim start <= result <= end

  first = tokens.items[start].kind
  if first != :at_keyword and not is_nested { return first_mark(tokens.items, start, end, "\{") }

  is_declaration = first == :name and start + 1 < end and tokens.items[start + 1].kind == :mark(':')
  is_custom = is_declaration and tokens.meaning(start).starts_with("--")
  first_mark(tokens.items, start, end, if is_custom { ";" } else { semicolon_or_block })
}

// These two are about a rule that has a block, and begins at `start`.
pub spec fn has_selectors(tokens: Tokens, start: Int) -> Bool {
  require 0 <= start < tokens.items.size

  tokens.items[start].kind != :at_keyword or at_rule_kind(tokens, start) == :scope
}

pub spec fn holds_rules(tokens: Tokens, start: Int) -> Bool {
  require 0 <= start < tokens.items.size

  tokens.items[start].kind != :at_keyword or at_rule_kind(tokens, start) != :block_without_selectors
}
