// One value that's spelled two ways is no conflict.

import ./helpers { against, conflicts_of, merged }

test "a merge that only brings spellings together reports nothing, and keeps each of them" {
  result = against("margin:0;opacity:.9;color:#333", "margin:0px;opacity:0.90;color:#333333")
  expect result.conflicts == [] and result.gains == []
  expect result.css
    == `.btn{margin:0;opacity:.9;color:#333}.btn{margin:0px;opacity:0.90;color:#333333}`
}

test "spellings that a browser reads alike don't conflict" {
  (first, second) = each(
    ("box-shadow:0 0 .5em #0008", "box-shadow:0px -0.0rem +0.50EM #00000088"),
    ("color:#FFFF", "color:#ffffff"),
    ("width:1e2px", "width:100.0px"),
    ("color:rgba(0,0,0,.5)", "color:rgba(0,0,0,0.50)"),
    ("margin:0", "margin:0px"),
    ("--x:.5!important", "--x:0.5!important"),
    ("margin:0;border:0;flex-basis:0", "margin:0px;border:0px;flex-basis:0px"),
    ("box-shadow:0 0 1px red", "box-shadow:0px 0em 1px red"),
    ("flex:1 1 0", "flex:1 1 0px"),
    ("transform:translate(0,1px)", "transform:translate(0px,1px)"),
    ("opacity:1", "opacity:1.0"),
    ("z-index:1", "z-index:+01"),
    ("--g:.5px #333", "--g:0.50px #333333"),
    ("top:calc(0px + 1px)", "top:calc(0em + 1.0px)"),
  )

  expect against(first, second).conflicts == []
}

test "values that a browser may tell apart conflict, and are quoted as they were written" {
  (property, first, second) = each(
    ("height", "0", "0%"),
    ("width", "10px", "1px"),
    ("width", ".1px", "0.10000000000000000001px"),
    ("color", "#3338", "#333333"),
    ("color", "red", "#f00"),
    ("content", `".5"`, `"0.5"`),
    ("--gap", "0", "0px"),
    ("top", "var(--g,0)", "var(--g,0px)"),
    ("flex", "0", "0px"),
    ("flex", "1 0", "1 0px"),
    ("top", "calc(0 + 1px)", "calc(0px + 1px)"),
    ("top", "max(0,1vw)", "max(0px,1vw)"),
    ("opacity", "0", "0px"),
    ("transform", "rotate(0)", "rotate(0px)"),
    ("unheard-of", "0", "0px"),
    ("z-index", "1", "1.0"),
    ("order", "10", "1e1"),
    ("--n", "1", "1.0"),
    ("grid-template-columns", "repeat(2,1fr)", "repeat(2.0,1fr)"),
    ("background", "element(#abc)", "element(#ABC)"),
  )

  expect conflicts_of(against("{property}:{first}", "{property}:{second}"))
    == [".btn {property}: .b {second} beats .a {first} by order"]
}

test "an old selector whose value is the same as the winner's isn't a loser" {
  expect conflicts_of(merged(`.a{top:0}.b{top:1px}.c{top:0px}`, "a>btn b>btn c>btn"))
    == [".btn top: .c 0px beats .b 1px by order"]
}

test "importance still counts, and shorthands aren't taken apart" {
  expect conflicts_of(against("top:0!important", "top:0px"))
    == [".btn top: .a 0 beats .b 0px by importance"]
  expect conflicts_of(against("margin:0", "margin-top:0px"))
    == [".btn margin-top: .b 0px beats .a 0 by order"]
  expect conflicts_of(against("margin:0", "margin:0px 0px"))
    == [".btn margin: .b 0px 0px beats .a 0 by order"]
}

test "a number that's malformed is compared as the tokens that it makes" {
  value = each("9e--", "1e0-", "1e", "1e+", "1.e1", "+-1", "1.2.3", "1e1e1", "1e1.5", "-.e1")
  expect against("top:{value}", "top:{value}").conflicts == []
  expect against("top:{value}", "top:1").conflicts.size == 1
}

test "an escape in a value neither hides a conflict nor makes one" {
  expect merged(`.a { top: 1\30 px } .b { top: 10px }`).conflicts.size == 1
  expect merged(`.a { mask: url(a\ ) } .b { mask: url(a\\) }`).conflicts.size == 1
  expect merged(`.a { mask: element(#\67) } .b { mask: element(#g) }`).conflicts == []
}

test "selectors and conditions keep their own spellings" {
  css = each(
    `#abc .a{top:1px}#aabbcc .b{top:2px}`,
    `@supports (color:#abc){.a{top:1px}}@supports (color:#aabbcc){.b{top:2px}}`,
    `@media (min-width:0){.a{top:1px}}@media (min-width:0px){.b{top:2px}}`,
    `@media (min-width:.5em){.a{top:1px}}@media (min-width:0.5em){.b{top:2px}}`,
    `@container (width>.5em){.a{top:1px}}@container (width>0.5em){.b{top:2px}}`,
    `.a:x(1){top:1px}.b:x(1.0){top:2px}`,
  )

  expect merged(css).conflicts == []
  expect merged(css).gains.size == 2
}

test "zero lengths are the same as each other, even where a plain zero isn't one" {
  expect conflicts_of(merged(`.a{--g:0}.b{--g:0em}.c{--g:0px}`, "a>btn b>btn c>btn"))
    == [".btn --g: .c 0px beats .a 0 by order"]
}
