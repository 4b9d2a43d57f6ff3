// Rules and declarations that a browser drops have to be copied untouched and located.

import ./helpers { conflicts_in, lists_of, merged, texts_of }

// Whether all of `rule` is located, and the rules around it are still renamed.
fn is_located(rule: Str) -> Bool {
  result = merged(`.a{}` + rule + `.a{}`, "a>btn")
  result.css == `.btn{}` + rule + `.btn{}`
    and result.unparsed.map(part => (part.location.start, part.location.end))
      == [(4, 4 + rule.size)]
}

test "an at-rule that doesn't have its form is located" {
  rule = each(
    `@layer base .a { .a { top: 1 } }`,
    `@layer .a;`,
    `@layer;`,
    `@font-face .a { top: 1 }`,
    `@import url(x.css) scope(.a);`,
    `@scope (> .a) { top: 1 }`,
    `@-x-layer base { .a { top: 1 } }`,
  )

  expect is_located(rule)
}

fn is_parsed(css: Str) -> Bool { merged(css, "a>btn").unparsed.is_empty() }

// A valid use of each at-rule but the queries, in which CSS allows anything.
const statements = """
  @charset "utf-8"
  @import url(x.css) layer(x.y) supports(selector(.x)) print
  @namespace svg "x"
  @custom-media --wide (width > 1.5em)
  @layer x.y, z
  """

const blocks = """
  @layer x.y
  @scope (p) to (> i)
  @-webkit-keyframes x
  @font-face
  @page x:first
  @property --x
  @-ms-viewport
  @counter-style x
  @font-feature-values "x.y", z
  @font-palette-values --x
  @color-profile --x
  @position-try --x
  @view-transition
  @function --f(--x <length>: .5em) returns <length>
  """

test "a class that an at-rule runs into is never left behind without a report" {
  for head in statements.lines() { expect is_parsed("{head};") }
  for head in blocks.lines() { expect is_parsed(head + `{}`) }

  selector = each(".a", "p.a", "> .a", ":is(p, .a)", "(.a)", "scope(.a)")
  ending = each(";", `{}`, `{ p { top: 0 } }`)
  for head in statements.lines() + blocks.lines() {
    expect is_located("{head}\n{selector}{ending}")
  }
}

test "layers are named by words with dots between them, and a block has at most one" {
  for text in texts_of(["x", ".", ",", " "], 6) {
    layers = text.split(',').list()
    are_named = layers.all(layer => {
      layer.trim().split('.').all(word => word != "" and not word.has(' '))
    })

    expect is_parsed("@layer {text};") == are_named
    expect is_parsed("@layer {text}" + `{}`) == (text.is_blank() or are_named and layers.size == 1)
  }
}

test "a scope's root may begin with a combinator just where a rule's selector may" {
  (opening, closing) = each(("", ""), (`@media x {`, `}`), (`p {`, `}`), (`@scope (p) {`, `}`))
  selector = each(".a", "> .a", "p, + .a")
  expect is_parsed(opening + "@scope ({selector})" + `{}` + closing)
    == is_parsed(opening + selector + `{}` + closing)
}

test "a rule with a bad position or an empty argument is located, and wins nothing" {
  pseudo = each(
    ":nth-child(banana)",
    ":nth-child(1 2)",
    ":nth-child(2 of)",
    ":nth-of-type(2 of p)",
    ":not()",
  )

  rule = ".a, p{pseudo}" + `{ top: 2 }`
  expect merged(`.btn { top: 1 }` + rule, "a>btn").conflicts == []
  expect is_located(rule)
}

// Each form of An+B that CSS Syntax Level 3 allows, with 2 for any number.
fn formulas() -> Set<Text> {
  var allowed = Set<Text>()
  for sign in ["", "+", "-"] {
    allowed.add("{sign}2")
    for step in ["{sign}n", "{sign}2n"] {
      allowed.add(step)
      for operator in ["+", " +", "+ ", " + ", "-", " -", "- ", " - "] {
        allowed.add("{step}{operator}2")
      }
    }
  }

  allowed
}

test "a position is parsed just if it has one of the forms of An+B" {
  allowed = formulas()
  for text in texts_of(["n", "2", "+", "-", " "], 5) + allowed.keys() {
    var form: Text = text.trim()
    for _ in 0..3 { form = form.replace("22", "2").replace("  ", " ") }
    expect is_parsed(":nth-child({text})" + `{}`) == allowed.has(form)
  }
}

test "only a forgiving list may be empty, and only a child's position may have `of`" {
  for name in "is where not has host host-context slotted cue nth-child".words() {
    expect is_parsed(":{name}( )" + `{}`) == (name is "is" | "where")
  }

  for name in "child last-child of-type last-of-type col last-col".words() {
    expect is_parsed(":nth-{name}(2)" + `{}`)
    expect is_parsed(":nth-{name}(2 of p)" + `{}`) == name.ends_with("child")
    expect is_located(":nth-{name}(2 of)" + `{}`)
  }
}

fn invalid_declarations(css: Str) -> List<Text> {
  unparsed = merged(css, "").unparsed
  expect unparsed.all(part => part.reason == :invalid_declaration)
  unparsed.map(part => "{css[part.location.start..part.location.end]}")
}

test "a hack for an old browser doesn't hide a conflict" {
  css = `.a{width:1px;width:2px\9}.b{width:3px;width:2px\9}`
  expect conflicts_in(css) == [".btn width: .b 3px beats .a 1px by order"]
  expect invalid_declarations(css) == [`width:2px\9`, `width:2px\9`]
  expect merged(css).css == `.btn{width:1px;width:2px\9}.btn{width:3px;width:2px\9}`
}

test "a hack for an old browser doesn't make a conflict" {
  (css, hack) = each(
    (`.a{color:red}.b{color:red;color:blue \9}`, `color:blue \9`),
    (`.a{top:1px;top:2px\0/}.b{top:1px}`, `top:2px\0/`),
    (`.a{top:1px}.b{top:2px\9 !important}`, `top:2px\9 !important`),
  )

  expect conflicts_in(css) == []
  expect invalid_declarations(css) == [hack]
}

test "a string or a custom property isn't a hack" {
  css = `.a{content:"\9";--v:1\9}.b{content:"x";--v:2}`
  expect invalid_declarations(css) == []
  expect conflicts_in(css)
    == [`.btn content: .b "x" beats .a "\9" by order`, `.btn --v: .b 2 beats .a 1\9 by order`]
}

test "a declaration is invalid just if its value ends in a hack, unless its property is custom" {
  start = each("x", "2px", "50%", "#fff", "f(x)", "url(x)", `"x"`)
  ending = each("", ";", "!important", "! IMPORTANT ;")
  blanks = [" ", "\r\n", `/* \9 */`]
  others = [`\9`, `\0`, "/", "9", "0", `\\`, `\ `, `"\9"`, `(\0/)`]
  for pieces in lists_of(blanks[..] + others, 3) {
    size = (pieces.find_last_where(piece => not blanks.has(piece)) else -1) + 1
    is_hack = pieces[..size] is [.., `\9` | `\0`] | [.., `\0`, "/"]
    value = start + pieces.join("") + ending
    expect (value, is_parsed(`p { top: ` + value + `}`)) == (value, not is_hack)
    expect (value, is_parsed(`p { --x: ` + value + `}`)) == (value, true)
  }
}
