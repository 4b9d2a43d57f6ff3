// Parses a stylesheet into rules and declarations. After something that it can't parse, it goes on
// from where CSS Syntax Level 3 says that a browser does.

part proofs/stylesheet

import ./names
import ./outline
import ./preludes { Prelude, Reason }
import ./selectors
import ./tokens { Run, Tokens, group_end }

// `value` leaves out any `!important`.
pub data Declaration { run: Run, property: Text, value: Run, is_important: Bool }

// The declaration's tokens begin with a name and a colon, and end with `!important` just if it says
// that it's important.
pub spec fn is_written(declaration: Declaration, tokens: Tokens) -> Bool {
  Run { start, end } = declaration.run
  if not (start + 2 <= end <= tokens.items.size) { return false }

  ends_in_important =
    tokens.items[end - 2].kind == :mark('!') and tokens.is_word(end - 1, "important")
  tokens.items[start].kind == :name
    and tokens.items[start + 1].kind == :mark(':')
    and declaration.is_important == ends_in_important
}

pub data Rule {
  parent: Size?,   // The index of the enclosing rule.
  subject: Size?,  // The index of the nearest style rule or scope, which may be this one.
  prelude: Prelude,
  run: Run,  // The prelude's tokens.
  declarations: List<Declaration> = [],
}

// Returns where each of a subject's selectors is written. A scope's prelude stands for its root.
pub fn Rule.selector_runs(self) -> List<Run> {
  if @prelude is :style(parsed) { parsed.lists[0].map(selector => selector.run) } else { [@run] }
}

// Returns the index of the nearest style rule or scope around the rule at `at`.
pub fn outer_subject(rules: [Rule], at: Size) -> Size? { rules[try rules[at].parent].subject }

pub data Skipped { run: Run, reason: Reason }

// Each list is in the order of the text. `classes` has the index of each token that names a class,
// and `brackets` of each `[` in a selector.
pub data Stylesheet {
  rules: List<Rule> = [],
  classes: List<Size> = [],
  brackets: List<Size> = [],
  skipped: List<Skipped> = [],
}

// The inside of a rule, or the top level if `rule` is none. Only a block that has a subject may
// have declarations and relative selectors.
data Block { rule: Size?, subject: Size?, end: Size }

type Item = rule(Prelude, body: Run) | declaration(Declaration) | without_selectors

pub fn parse(tokens: Tokens) -> Stylesheet {
  claim every class in result.classes { selectors.is_class_name(tokens, class) }
  claim every part in result.skipped { part.run.start < part.run.end <= tokens.items.size }
  claim skips_no_class(result)

  // It finds just the classes that are in selectors, and all of them, outside what it skips.
  claim every class in result.classes { outline.is_class(tokens, class) }
  claim misses_no_class(tokens, result.classes, result.skipped, tokens.items.size)

  // The same goes for attribute selectors.
  claim every bracket in result.brackets { outline.is_attribute(tokens, bracket) }
  claim misses_no_attribute(tokens, result.brackets, result.skipped, tokens.items.size)
  claim have_real_declarations(result.rules, tokens)
  claim skips_no_declaration(result)

  var sheet = Stylesheet {}, at = 0
  var blocks: List<Block> = [Block { rule: none, subject: none, end: tokens.items.size }]
  while at < tokens.items.size and blocks.last() is some(block) {
    invariant every class in sheet.classes { class < at and selectors.is_class_name(tokens, class) }
    invariant every part in sheet.skipped {
      part.run.start < part.run.end <= min(at, tokens.items.size)
    }

    // The outline splits the rest of each open block into the same items as this loop will.
    invariant are_open_blocks(tokens, blocks) and resumes_at(tokens, blocks[blocks.size - 1], at)

    if at >= block.end or is_filler(tokens, at, block) {
      if at >= block.end { _ = blocks.pop() }
      at += 1
      continue
    }

    head = Run { start: at, end: head_end(tokens, at, block) }
    whole = Run {
      start: at,
      end: if head.end < block.end { tokens.after(head.end) } else { head.end },
    }

    proof passes_item(tokens, block, head, whole.end)
    at = whole.end
    item = parse_item(tokens, head, block) catch reason {
      sheet.skipped.push(Skipped { run: whole, reason })
      continue
    }

    match take item {
      :rule(prelude, body) => {
        has_selectors = prelude is :style(_) | :scope(_, _)
        if has_selectors {
          sheet.classes.append(selectors.class_names(tokens, head))
          sheet.brackets.append(selectors.brackets(tokens, head))
        }

        subject = if has_selectors { sheet.rules.size } else { block.subject }
        sheet.rules.push(Rule { parent: block.rule, subject, prelude, run: head })
        inner = Block { rule: sheet.rules.size - 1, subject, end: body.end }
        proof enters_rule(tokens, block, head, inner)
        blocks.push(inner)
        at = body.start
      }
      :declaration(declaration) => {
        rule = block.rule else panic("only a rule's block has a subject")
        sheet.rules[rule].declarations.push(declaration)
      }
      :without_selectors => {}
    }
  }

  sheet
}

pub spec fn skips_no_class(sheet: Stylesheet) -> Bool {
  every part in sheet.skipped {
    every class in sheet.classes { class < part.run.start or part.run.end <= class }
  }
}

pub spec fn skips_no_declaration(sheet: Stylesheet) -> Bool {
  every rule in sheet.rules {
    every declaration in rule.declarations {
      every part in sheet.skipped { are_apart(declaration.run, part.run) }
    }
  }
}

pub spec fn are_apart(one: Run, other: Run) -> Bool {
  one.end <= other.start or other.end <= one.start
}

pub spec fn misses_no_class(tokens: Tokens, classes: [Size], skipped: [Skipped], end: Int) -> Bool {
  every at in 0..end {
    if outline.is_class(tokens, at) {
      classes.has(at) or any part in skipped { part.run.start <= at < part.run.end }
    }
  }
}

pub spec fn misses_no_attribute(
  tokens: Tokens,
  brackets: [Size],
  skipped: [Skipped],
  end: Int,
) -> Bool {
  every at in 0..end {
    if outline.is_attribute(tokens, at) {
      brackets.has(at) or any part in skipped { part.run.start <= at < part.run.end }
    }
  }
}

// Each declaration is in the text, and no other begins at the same place.
pub spec fn have_real_declarations(rules: [Rule], tokens: Tokens) -> Bool {
  every rule in rules {
    every declaration in rule.declarations {
      is_written(declaration, tokens) and every other_rule in rules {
        every other in other_rule.declarations {
          other.run.start != declaration.run.start or other == declaration
        }
      }
    }
  }
}

fn is_filler(tokens: Tokens, at: Size, block: Block) -> Bool {
  tokens.items[at].kind == if block.rule is none { :html_comment_mark } else { :mark(';') }
}

const semicolon_or_block = ascii_set(";\{")

// An item's head is all that comes before its block or its semicolon.
fn head_end(tokens: Tokens, start: Size, block: Block) -> Size {
  proved require start < block.end <= tokens.items.size
  claim result == outline.head_end(tokens, start, block.end, block.rule is not none)

  rest = Run { start, end: block.end }
  if block.rule is none and tokens.items[start].kind != :at_keyword {
    return tokens.find_mark(rest, "\{")
  }

  // Only a custom property's value can hold a block. So `a:hover { … }` is a rule.
  is_custom = starts_declaration(tokens, rest) and is_custom_property(tokens.meaning(start))
  tokens.find_mark(rest, if is_custom { ";" } else { semicolon_or_block })
}

fn parse_item(tokens: Tokens, head: Run, block: Block) -> Item {
  proved require head.start <= head.end <= block.end <= tokens.items.size
  claim if succeeds and result is :rule(_, inside) {
    inside.start == head.end + 1 and inside.end <= tokens.items.size
  }

  claim if succeeds {
    (result is :rule(_, _))
      == (has_block(tokens, block, head) and outline.holds_rules(tokens, head.start))
  }

  claim if succeeds and result is :rule(parsed, inside) {
    tokens.items[head.end].closer == inside.end
      and (parsed is :style(_) | :scope(_, _)) == outline.has_selectors(tokens, head.start)
  }

  claim if succeeds and result is :declaration(parsed) {
    parsed.run == head and is_written(parsed, tokens)
  }

  ending = tokens.kind(head.end, block.end)
  if ending is none and block.rule is none { fail Reason.unfinished }

  var body: Run? = none
  if ending == :mark('{') { body = tokens.inside(head.end) else fail Reason.unfinished }

  is_relative = block.subject is not none
  if tokens.items[head.start].kind == :at_keyword {
    return parse_at_rule(tokens, head, body, is_relative)
  }

  if body is some(inside) {
    return :rule(:style(preludes.selector_list(tokens, head, is_relative)), inside)
  }

  if block.subject is none { fail Reason.invalid_declaration }
  :declaration(parse_declaration(tokens, head) else fail Reason.invalid_declaration)
}

// A broken string or URL may have swallowed other rules, so it's reported wherever it is.
fn parse_at_rule(tokens: Tokens, head: Run, body: Run?, is_relative: Bool) -> Item {
  prelude = preludes.at_rule(tokens, head, has_block: body is not none, is_relative: is_relative)
  if has_broken_token(tokens, head) { fail Reason.invalid_at_rule }

  inside = body else return :without_selectors
  if take prelude is some(parsed) { return :rule(parsed, inside) }
  if has_broken_token(tokens, inside) { fail Reason.invalid_at_rule }
  :without_selectors
}

const stray_marks = ascii_set("!)]")

fn parse_declaration(tokens: Tokens, run: Run) -> Declaration? {
  if not starts_declaration(tokens, run) or has_broken_token(tokens, run) { return none }

  property = names.fold_case(tokens.meaning(run.start))
  is_important =
    tokens.items[run.end - 2].kind == :mark('!') and tokens.is_word(run.end - 1, "important")

  value = Run { start: run.start + 2, end: if is_important { run.end - 2 } else { run.end } }
  is_dropped = value.start == value.end or ends_in_hack(tokens.text_of(value))
  if is_dropped and not is_custom_property(property) { return none }
  if tokens.find_mark(value, stray_marks) < value.end { return none }
  Declaration { run, property, value, is_important }
}

// Only old versions of Internet Explorer keep a value that ends in `\9`, `\0` or `\0/`. A string
// ends in its quote, so its contents never count.
fn ends_in_hack(value: Str) -> Bool {
  // An escape takes in the whitespace that follows it.
  bare = value.trim_end_chars(names.whitespace)
  before = bare.strip_suffix("9") else bare.strip_suffix("0") else bare.strip_suffix("0/") else ""

  // Two backslashes only stand for one.
  (before.size - before.trim_end_chars("\\").size) % 2 == 1
}

fn starts_declaration(tokens: Tokens, run: Run) -> Bool {
  tokens.kind(run.start, run.end) == :name and tokens.kind(run.start + 1, run.end) == :mark(':')
}

pub fn is_custom_property(property: Str) -> Bool { property.starts_with("--") }

fn has_broken_token(tokens: Tokens, run: Run) -> Bool {
  tokens.items[run.start..run.end].any(token => token.kind == :broken)
}
