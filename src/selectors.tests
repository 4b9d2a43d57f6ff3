// The classes in a selector list, with spaces between them, or none if it's invalid.
fn classes(css: Str) -> Text? {
  tokens = Tokens(css)
  run = Run { start: 0, end: tokens.items.size }
  _ = parse(tokens, run, is_relative: false) catch _ { return none }
  class_names(tokens, run).map(at => tokens.meaning(at)).join(" ")
}

test classes {
  "a.b.c > .d + .e ~ .f || .g .h, .i"              => some("b c d e f g h i")
  ".a>>>.b /deep/ .c"                              => some("a b c")
  ".a||.b/deep/.c, p||.d"                          => some("a b c d")
  ".a[b|=c s]"                                     => some("a")
  `.sm\:a .\62 .c`                                 => some("sm:a b c")
  "./**/a/* .b */.c"                               => some("a c")
  `#a\.b, a\.b, [class~=".a"], [ a |= b I ], [*|a], svg|a, *|*, |a` => some("")
  ":not(.a, :IS(.b)):has(> .c):where():-webkit-any(.d)" => some("a b c d")
  ":nth-child(2n + 1 of .a, .b):nth-of-type(odd)"  => some("a b")
  ":host(.a) ::slotted(.b):before:hover"           => some("a b")
  ".a::view-transition-old(*.b):lang(en)::part(c)" => some("a")
  "&.a, .b &"                                      => some("a b")
}

test "each pseudo-class that takes selectors has its classes found" {
  absolute = "is where not matches any current past future host host-context slotted cue cue-region"
  for name in "{absolute} global local".words() {
    expect classes(":{name}(.a, p .b)") == "a b"
    expect classes(":{name}(> .a)") is none
  }

  for name in "has deep v-deep".words() { expect classes(":{name}(.a, > .b)") == "a b" }
}

test "selectors that break the grammar are invalid" {
  list = each(
    "",
    ".a,",
    ",.a",
    ".a,,.b",
    "> .a",
    ".a >",
    ".a > > .b",
    ".a | b",
    ".",
    ". a",
    "..a",
    ".1a",
    "#1",
    ".a*",
    "&-b",
    ".a/**/b",
    ".a(b)",
    ":",
    "a: b",
    ":::a",
    ": :a",
    ":is(.a",
    ":is(> .a)",
    ":not(.a,)",
    "[]",
    "[a",
    "[a=]",
    "[a=1]",
    "[a~ =b]",
    "[a=b c]",
    "[a=b.c]",
    "[a b]",
    ".a;",
    ".a|b",
    ".a)",
    "'a'",
    ".a @b",
    ":nth-child(2 of ..a)",
    ":nth-child(2 of > .a)",
    ".a:lang('en\n)",
  )

  expect classes(list) is none
}

test "an attribute's namespace may be a star, but not its name" {
  expect classes(each(".a[*]", ".a[*=b]", ".a[x|*]", ".a[*|*]")) is none
  expect classes(each(".a[*|b]", `.a[\*]`, ".a[b*=c]")) == "a"
}

test "a dot in an argument that may not be a selector is invalid" {
  expect classes(each(":unheard-of(.a)", ":lang(:is(.a))", ":nth-child(.a)")) is none
}

test "a position or a view transition isn't known by a vendor's prefix" {
  expect classes(each(":-x-nth-child(2 of .a)", "::-x-view-transition-old(.a)")) is none
}

test "a pseudo-element begins a compound, and an argument is a list of its own" {
  tokens = Tokens("> A:not(.b):before")
  lists = parse(tokens, Run { start: 0, end: tokens.items.size }, is_relative: true).lists
  expect lists[0][0].compounds == [
    Compound { combinator: :child, simples: [:other("a"), :with_list(":not", 1)] },
    Compound { combinator: :pseudo_element, simples: [:other("::before")] },
  ]

  expect lists[1][0].compounds == [Compound { combinator: :descendant, simples: [:class("b")] }]
}
