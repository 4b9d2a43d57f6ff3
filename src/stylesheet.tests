fn classes(css: Str) -> Text {
  tokens = Tokens(css)
  parse(tokens).classes.map(at => tokens.meaning(at)).join(" ")
}

fn skipped(css: Str) -> Text {
  tokens = Tokens(css)
  parse(tokens).skipped.map(part => "{part.reason.name} {tokens.text_of(part.run)}").join(", ")
}

fn classes_of_valid(css: Str) -> Text? {
  if skipped(css) == "" { classes(css) } else { none }
}

test classes_of_valid {
  ""                     => some("")
  `<!-- .a {} --> .b {}` => some("a b")
  `@MEDIA print { @supports selector(.no) { @container (width > 1px) { .a {} } } }` => some("a")
  `@layer no.no, x; @layer no.no { .a {} } @layer { .b {} }` => some("a b")
  `@scope (.a) to (> .b) { > .c {} } @scope to (.d) {} @scope { top: 0 }` => some("a b c d")
  `.a { ;; top: x.no; a:not(.b) { top: 0 } + .c {} @media print { .d & {} } }` => some("a b c d")
  `.a { --mixin: { .no { top: 0 } }; content: ".no {" }` => some("a")
  `@import url(a.no) layer(a.no); @-webkit-keyframes a { 0.5% { top: 0 } }` => some("")
}

test "each at-rule that holds rules has their classes found" {
  for name in "media supports -moz-document starting-style container layer scope".words() {
    expect classes_of_valid("@{name} " + `{ .a {} }`) == "a"
  }
}

test "each at-rule that has no selectors is passed over, if it has its own form" {
  statements = "charset import namespace custom-media"
  for name in statements.words() {
    expect classes_of_valid("@{name} " + `x; .a {}`) == "a"
    expect skipped("@{name} " + `x {}`).starts_with("invalid_at_rule")
  }

  blocks = """
    keyframes font-face page property viewport counter-style font-feature-values
    font-palette-values color-profile position-try view-transition function
    """

  for name in blocks.words() {
    expect classes_of_valid("@{name} " + `x { .no {} } .a {}`) == "a"
    expect skipped("@{name} x;").starts_with("invalid_at_rule")
  }
}

test "what can't be parsed is skipped, and the rules around it are parsed" {
  (reason, part) = each(
    ("invalid_selector", `.no, ..x { .no {} }`),
    ("invalid_selector", `} .no {}`),
    ("invalid_selector", `$gap: 1px; .no {}`),
    ("invalid_selector", `@scope (..x) { .no {} }`),
    ("unknown_at_rule", `@mixin x { .no {} }`),
    ("unknown_at_rule", `@custom-selector :--x .no;`),
    ("invalid_at_rule", `@import "x" .no {}`),
    ("invalid_at_rule", `@media print;`),
    ("invalid_at_rule", `@layer a, b { .no {} }`),
    ("invalid_at_rule", `@scope .no { .no {} }`),
    ("invalid_at_rule", `@scope (.no) until (.no) {}`),
    ("invalid_at_rule", `@import url(a b);`),
    ("invalid_at_rule", `@font-face { src: url(x; } .no { top: calc(0px) }`),
  )

  css = `.a {} ` + part + ` .b {}`
  expect skipped(css) == "{reason} {part}"
  expect classes(css) == "a b"
}

test "a bad declaration is skipped alone" {
  part = each("*zoom: 1;", "color red;", "color: ;", "top: 0 !ie;", "top: 0);", "content: 'x\n;")
  css = `.a { ` + part + ` .b {} }`
  expect skipped(css) == "invalid_declaration {part}"
  expect classes(css) == "a b"
}

test skipped {
  `@media print { top: 0 }`        => "invalid_declaration top: 0"
  `.a { &-big { top: 0 } top: 0 }` => `invalid_selector &-big { top: 0 }`
  `.a { border 1px solid }`        => "invalid_declaration border 1px solid"
  `.a { #top: 0 }`                 => "invalid_declaration #top: 0"
  `.a { @extend .b }`              => "unknown_at_rule @extend .b"
}

test "a rule that the text ends in is skipped, with all that it holds" {
  part = each(".no", `.no { .no {}`, `.no { top: calc(1 } .no {}`, `/* .no {}`, `@media { .no {}`)
  expect skipped(`.a {} ` + part) == "unfinished {part}"
  expect classes(`.a {} ` + part) == "a"
}

test "declarations belong to the rule that's directly around them" {
  tokens = Tokens(`a { C\4f LOR: red ! /**/ IMPORTANT; @media print { --X:; } top : 1px  2px }`)
  rules = parse(tokens).rules
  expect rules.map(rule => rule.parent) == [none, some(0)]

  summaries = rules.map(rule => {
    rule.declarations.map(it => "{it.property}={tokens.text_of(it.value)}={it.is_important}")
  })

  expect summaries == [["color=red=true", "top=1px  2px=false"], ["--X==false"]]
}
