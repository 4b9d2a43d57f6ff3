import ./helpers { gains_of, merged, two_families }

// The gains of a stylesheet that has no exclusions.
fn gains(css: Str) -> Text {
  result = merged(css, two_families)
  expect result.exclusions == []
  gains_of(result)
}

test "a declaration that nothing competes with is gained" {
  css = `.a{color:red;float:right}.b{color:blue}.c{color:blue}`
  expect merged(css, two_families).conflicts.size == 1
  expect gains(css) == ".a float:right for b c"
  expect merged(css, "a>btn").gains == []
}

test "a gain gives its selector, what it's nested in and its winner, as a conflict does" {
  css = `@media print{.a:hover{display:none}}.b:hover{display:block}`
  expect merged(css, two_families).conflicts == []
  expect gains(css) == ".a:hover display:none for b c; .b:hover display:block for a c"
  expect merged(css, two_families).gains.map(gain => (gain.selector, gain.enclosing))
    == [(".btn:hover", ["@media print"]), (".btn:hover", [])]

  both = merged(`.t{@media x{.a{top:0!important} .b{top:1}}}`, two_families)
  (gain, conflict) = (both.gains[0], both.conflicts[0])
  expect (gain.selector, gain.enclosing, gain.winner)
    == (conflict.selector, conflict.enclosing, conflict.winner)
}

test "the new name is a member if it's a class in a parsed selector, and isn't renamed" {
  css = `.a{top:0}.btn{left:0}`
  expect gains_of(merged(css, "a>btn")) == ".a top:0 for btn; .btn left:0 for a"
  expect merged(css, "a>btn btn>x").gains == []
  expect merged(`.a{top:0}.btn..x{left:0}`, "a>btn").gains == []
  expect gains_of(merged(css, "a>btn b>btn btn>x")) == ".a top:0 for b"
}

test "members are sorted by their bytes, across families" {
  expect gains_of(merged(`.a .m{top:0}`, "é>x a>x z>x B>x m>y n>y n>y"))
    == ".a .m top:0 for B n z é"
}

test "a shorthand is gained if it wins anything that the member didn't set" {
  (css, expected) = each(
    (`.a{margin:0}.b{margin-top:1px}.c{margin:0}`, ".c margin:0 for b"),
    (`.a{gap:0}.b{row-gap:1px}.c{column-gap:2px}`, ".b row-gap:1px for c; .c column-gap:2px for b"),
    (`.b{row-gap:0;column-gap:0}.c{row-gap:0}.a{grid-gap:1px}`, ".a grid-gap:1px for c"),
    (`.b{row-gap:0}.c{column-gap:0}.a{gap:1px}`, ".a gap:1px for b c"),
    (`.b{top:0}.c{all:initial}.a{all:unset}`, ".a all:unset for b"),
    (
      `.a,.b,.c{all:unset}.a{top:0;--x:0;direction:rtl}`,
      ".a --x:0 for b c; .a direction:rtl for b c",
    ),
  )

  expect gains(css) == expected
}

test "only a winner is gained, and not by a member that set its property to anything" {
  expect gains(`.a{color:red!important}.b{color:blue}`) == ".a color:red for c"
  expect gains(`.a{top:0;top:1}`) == ".a top:1 for b c"
  expect gains(`.a{top:0}.b{top:1}.c{top:2}`) == ""
  expect gains(`.a{top:0}.a,.b,.c{left:0}.a,.b{top:1}`) == ".a top:1 for c"
}

test "unparsed rules and declarations neither spread nor count as set" {
  expect gains(`.a{top:0}.b{top:1px\9}`) == ".a top:0 for b c"
  expect gains(`.a{top:0}.b,..x{top:1;left:1}`) == ".a top:0 for b c"
  expect gains(`.a:not(.b) ..x{color:red}`) == ""
}

test "each member that a list names has set its properties" {
  (css, expected) = each(
    (`.a,.b,.c{color:red}`, ""),
    (`.a,.b{color:red}`, ".a color:red for c"),
    (`.a,.b{&:hover{top:0}}`, "&:hover top:0 for c"),
    (`.a,.b{&:hover{&:focus{color:red}}}`, "&:focus color:red for c"),
    (`:where(.a,.b,p){top:0}`, ":where(.a,.b,p) top:0 for c"),
    (`.a.b{color:red}`, ".a.b color:red for a b c"),
  )

  expect gains(css) == expected
}

test "each family is tried with the others as they're written" {
  expect gains(`.t .a{color:red}.t .b{color:red}`) == ".t .b color:red for c u"
  expect gains(`.t .a,.u .b{top:0}`) == ".t .a top:0 for b c u"
  expect gains(`.u .a,.t .a,.t .b,.t .c{top:0}`) == ".u .a top:0 for b c"
  expect gains(`.t .a,.t .b,.t .c,.u .a{top:0}`) == ""
  expect merged(`.t .a,.t .b,.u .a{top:0}`, "a>btn b>btn t>bar u>bar").gains == []
  expect gains(`.t,.u{.a{top:0}}.t .b{top:1}`) == ".t .b top:1 for a c u"
}

test "if a rule's selectors become identical, only the first one's forms are tried" {
  result = merged(`.u .a,.t .b,.t .a{top:0}`, "a>btn b>btn t>bar u>bar")
  expect result.conflicts == []
  expect gains_of(result) == ".u .a top:0 for b"
}

test "a scope's root names a family for all that's inside it" {
  expect gains(`@scope (.a){i{top:0}}`) == "i top:0 for b c"
  expect gains(`@scope (.a){top:0}@scope (.b){&{top:1}}`) == "& top:1 for c"
  expect gains(`@scope (.a,.b){top:0}`) == "@scope (.a,.b) top:0 for c"
  expect gains(`@scope (.a){i:not(&){top:0}}`) == "i:not(&) top:0 for b c"
}

test "gains are in the order of their declarations, and then of their selectors" {
  expect gains(`.t{left:0}.a i,.u,.b i{@media x{top:0}right:0}`)
    == ".t left:0 for u; .a i top:0 for c; .u top:0 for t; .a i right:0 for c; .u right:0 for t"
}

test "a selector with an exclusion gives that family no gains" {
  (css, expected) = each(
    (`.a:not(.b){color:red}`, ""),
    (`.a:not(.t){top:0}`, ".a:not(.t) top:0 for b c"),
    (`.a{i:not(&){top:0}}`, ""),
    (`@scope (.a) to (.c){i{top:0}}`, ""),
    (`.a,p:not(.b){top:0;i{top:1}}`, ".a top:0 for b c"),
  )

  expect merged(css, two_families).exclusions.size == 1
  expect gains_of(merged(css, two_families)) == expected
  expect gains(`.a:not(.off){color:red}`) == ".a:not(.off) color:red for b c"
}
