// What README.md gives as limits. If one of these fails, that list has to change too.

import classmerge { Merged }
import ./helpers { against, conflicts_of, gains_of, merged }

fn has_no_report(result: Merged) -> Bool {
  result == Merged {
    ..result,
    conflicts: [],
    unparsed: [],
    attribute_selectors: [],
    gains: [],
    exclusions: [],
  }
}

// These stylesheets have nothing but classes that looks like `.a` or `.b`.
fn renamed(css: Str) -> Text { css.replace(".b", ".btn").replace(".a", ".btn") }

test "a plain zero isn't a zero length where no length is known to be wanted" {
  (property, first, second) = each(
    ("stroke-width", "0", "0px"),
    ("font", "0/0 a", "0px/0 a"),
    ("background", "linear-gradient(red 0,blue)", "linear-gradient(red 0px,blue)"),
  )

  result = against("{property}:{first}", "{property}:{second}")
  expect conflicts_of(result) == [".btn {property}: .b {second} beats .a {first} by order"]
  expect result.gains == []
}

test "`1.0` is `1` in an unknown property" {
  expect has_no_report(against("unheard-of:1", "unheard-of:1.0"))
}

test "three kinds of selector count as identical, though they may match different elements" {
  (css, conflict) = each(
    (
      `foreignObject .a{top:0}foreignobject .b{top:1px}`,
      "foreignobject .btn top: foreignobject .b 1px beats foreignObject .a 0 by order",
    ),
    (
      `.a:x(#abc){top:0}.b:x(#ABC){top:1px}`,
      ".btn:x(#ABC) top: .b:x(#ABC) 1px beats .a:x(#abc) 0 by order",
    ),
    (
      `.a{@scope{i{top:0}}}@scope(.b){i{top:1px}}`,
      "@scope(.btn) / i top: i 1px beats i 0 by order",
    ),
  )

  expect conflicts_of(merged(css)) == [conflict]
  expect merged(css).gains == []
}

test "arguments in another case, and logical or prefixed properties, spread and don't compete" {
  (css, gains) = each(
    (
      `.a:dir(RTL){top:0}.b:dir(rtl){top:1px}`,
      ".a:dir(RTL) top:0 for b; .b:dir(rtl) top:1px for a",
    ),
    (
      `.a{margin-inline:0}.b{margin-left:1px}`,
      ".a margin-inline:0 for b; .b margin-left:1px for a",
    ),
    (
      `.a{-webkit-transform:none}.b{transform:scale(2)}`,
      ".a -webkit-transform:none for b; .b transform:scale(2) for a",
    ),
  )

  expect merged(css).conflicts == []
  expect gains_of(merged(css)) == gains
}

test "a well-formed rule that a browser drops can win a conflict" {
  css = `.a:hovr{top:0}.b:hovr{top:1px}`
  result = merged(css)
  expect result.css == renamed(css) and result.unparsed == []
  expect conflicts_of(result) == [".btn:hovr top: .b:hovr 1px beats .a:hovr 0 by order"]
}

test "a rule that a browser drops can hide a conflict" {
  css = each(
    `.a{top:0}.b{top:1px}.a,.b,.x:hovr{top:2px}`,
    `@media print{.a{color:red}.b{color:blue};.a,.b{color:green}}`,
  )

  expect merged(css).css == renamed(css) and has_no_report(merged(css))
}

test "order among different selectors, counting members and mixing them aren't reported" {
  css = each(
    `.a{color:red}.x{color:green}.b{color:red}`,
    `.a:hover{color:red}.a:active{color:gray}.b:active{color:gray}.b:hover{color:red}`,
    `li:nth-child(1 of .a),li:nth-child(1 of .b){top:0}`,
    `.a + .a,.b + .b{top:0}`,
  )

  expect merged(css).css == renamed(css) and has_no_report(merged(css))
}

test "an old name outside a selector stays, and isn't located" {
  css = `.x{composes:a}@keyframes k{.a{top:0}}`
  expect merged(css).css == css and has_no_report(merged(css))
}

test "text that's been merged already has gains" {
  css = `.btn,.btn{top:0}`
  expect merged(css).css == css
  expect gains_of(merged(css)) == ".btn top:0 for a b"
}
