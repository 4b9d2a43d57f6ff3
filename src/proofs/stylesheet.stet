// Why the parser's loop, with its stack of open blocks, keeps in step with the outline.

part of stylesheet

// The outline, which reads from the top of the text, also has an item of `block` begin at `start`.
spec fn resumes_at(tokens: Tokens, block: Block, start: Int) -> Bool {
  opaque

  claim if result { 0 <= start <= block.end <= tokens.items.size }

  0 <= start <= block.end <= tokens.items.size and every at in start..block.end {
    group_end(tokens.items, at) <= block.end
      and outline.is_in_selector(tokens, at)
        == outline.is_in_selector_among(tokens, start, block.end, block.rule is not none, at)
  }
}

// Each block is inside the one before, which goes on after its closing brace.
spec fn are_open_blocks(tokens: Tokens, blocks: [Block]) -> Bool {
  blocks.size > 0 and blocks[0].end == tokens.items.size and every depth in 1..blocks.size {
    not outline.is_in_selector(tokens, blocks[depth].end)
      and resumes_at(tokens, blocks[depth - 1], blocks[depth].end + 1)
  }
}

// `head` is all that comes before the block or the semicolon of one of `block`'s items.
spec fn is_head(tokens: Tokens, block: Block, head: Run) -> Bool {
  resumes_at(tokens, block, head.start)
    and head.start < block.end
    and not is_filler(tokens, head.start, block)
    and head.end == outline.head_end(tokens, head.start, block.end, block.rule is not none)
}

spec fn has_block(tokens: Tokens, block: Block, head: Run) -> Bool {
  head.end < block.end <= tokens.items.size and tokens.items[head.end].kind == :mark('{')
}

proof fn passes_item(tokens: Tokens, block: Block, head: Run, next: Size) {
  require is_head(tokens, block, head)
  require next == if head.end < block.end { group_end(tokens.items, head.end) } else { head.end }
  claim resumes_at(tokens, block, next)
  claim every at in head.start..next {
    if outline.is_in_selector(tokens, at) {
      has_block(tokens, block, head) and outline.holds_rules(tokens, head.start)
    }
  }
}

proof fn enters_rule(tokens: Tokens, block: Block, head: Run, inner: Block) {
  require is_head(tokens, block, head), has_block(tokens, block, head)
  require outline.holds_rules(tokens, head.start)
  require tokens.items[head.end].closer == inner.end, inner.rule is not none
  claim resumes_at(tokens, inner, head.end + 1)
  claim not outline.is_in_selector(tokens, head.end)
    and not outline.is_in_selector(tokens, inner.end)
  claim every at in head.start..head.end {
    outline.is_in_selector(tokens, at)
      == (outline.has_selectors(tokens, head.start)
        and outline.is_in_selector_after(tokens, head.start, at))
  }
}
