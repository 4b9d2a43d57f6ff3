import classmerge { BadRename, Edit, Location, Unparsed }
import ./helpers { merged }

const buttons = "a>btn sm:b>btn"

fn rewritten(css: Str) -> Text { merged(css, buttons).css }

test rewritten {
  ""                                         => ""
  `.a,.sm\:b{}`                              => `.btn,.btn{}`
  `a#a.a.aa.a-b.b-a.A.aé.a\.b:a {}`          => `a#a.btn.aa.a-b.b-a.A.aé.a\.b:a {}`
  `.\61 .x, .\61  .x, .\000061, .sm\3A b {}` => `.btn.x, .btn .x, .btn, .btn {}`
  `/* .a */ .\78  /* .a */ >  ./**/a {}`     => `/* .a */ .\78  /* .a */ >  ./**/btn {}`
  `:not(.a):nth-child(2 of .a) {}`           => `:not(.btn):nth-child(2 of .btn) {}`
  `@media print { @scope (.a) { .x { &.a {} } } }` => `@media print { @scope (.btn) { .x { &.btn {} } } }`
  `.a { *zoom: 1 }`                          => `.btn { *zoom: 1 }`
  "\u{feff}.a\r\n\{\ttop: 0\u{0}}\r"         => "\u{feff}.btn\r\n\{\ttop: 0\u{0}}\r"
}

test "what only looks like a class stays" {
  css = each(
    `[class~="a"], [href$=".a"] { content: ".a"; mask: url(x.a); filter: progid:x.a(); --x: .a {} }`,
    `@import "x.a"; @layer x.a { ::view-transition-old(.a) {} } @supports selector(.a) {}`,
  )

  result = merged(css, buttons)
  expect result.css == css and result.edits == [] and result.unparsed == []
}

fn renamed_to(new_name: Str) -> Text { merged(`.a b,.a>b{}`, "a>{new_name}").css }

test renamed_to {
  "2"     => `.\32  b,.\32 >b{}`
  "--"    => `.\-- b,.\-->b{}`
  `x{}/*` => `.x\{\}\/\* b,.x\{\}\/\*>b{}`
}

test "edits and unparsed rules are located in the text that was passed in" {
  result = merged("\u{feff}.a\{}\r\n\r/*é😀*/.a\{} .a..x\{\n}\n.a\{}", buttons)
  expect result.css == "\u{feff}.btn\{}\r\n\r/*é😀*/.btn\{} .a..x\{\n}\n.btn\{}"
  expect result.edits == [
    Edit { location: Location { start: 4, end: 5, line: 1, column: 2 }, replacement: "btn" },
    Edit { location: Location { start: 21, end: 22, line: 3, column: 8 }, replacement: "btn" },
    Edit { location: Location { start: 35, end: 36, line: 5, column: 2 }, replacement: "btn" },
  ]

  location = Location { start: 25, end: 33, line: 3, column: 12 }
  expect result.unparsed == [Unparsed { location, reason: :invalid_selector }]
}

test "wherever the text is cut off, its whole rules are renamed and the rest is located" {
  rule = each(
    `.a[x|y~="\"" i]>:nth-child(2n + 1 of .a)::after{top:-1e+3px - url(x\)) !important}`,
    `@scope (.a) to (.\61 ){/* .a */@media (x:1){&.a{--x:{#f'\a '}}}}`,
  )

  for end in 1..rule.size {
    result = merged(`.a{}` + rule[..end], buttons)
    expect result.css == `.btn{}` + rule[..end]
    expect result.unparsed.map(part => (part.location.start, part.reason)) == [(4, :unfinished)]
  }

  expect merged(rule, buttons).unparsed == []
}

const scraps = `.a|.a|.b|.a{|.b{|.a{top:1}|.b{top:2}|top:3|{|}|}|;|(|)|[|]|:is(|:|&|,|>| |'|\|/*|*/|url(|@media |@scope (|@layer|@x|--x:|!important|é`.split(
  '|'
).map(scrap => "{scrap}") + ["\n"]

test "in any jumble, renaming can be undone, and leaves unparsed parts alone" (picks: [u8]) {
  css = picks.map(pick => scraps[Int(pick) % scraps.size]).join("")
  swap = "a>b b>a"
  expect merged(merged(css, swap).css, swap).css == css

  result = merged(css, "a>b")
  for part in result.unparsed {
    (start, end) = (part.location.start, part.location.end)
    expect result.css[start..end] == css[start..end]
  }
}

test "a bad table is refused" {
  expect merged("", ".a>b") fails BadRename { row: 0, flaw: :leading_dot }
}
