import classmerge { Conflict, Contender, Location }
import ./helpers { merged }

fn conflicts_in(css: Str) -> List<Conflict> { merged(css, "a>btn b>btn c>btn").conflicts }

fn summary(conflict: Conflict) -> Text {
  place = (conflict.enclosing + [conflict.selector]).join(" / ")
  losers = conflict.losers.map(loser => "{side(loser.contender)} by {loser.lost_by.name}")
  "{place} {conflict.property}: {side(conflict.winner)} beats {losers.join(", ")}"
}

fn side(contender: Contender) -> Text { "{contender.selector} {contender.value}" }

fn report(css: Str) -> List<Text> { conflicts_in(css).map(summary) }

test "the later declaration wins" {
  expect report(`.a { color: red; top: 0 } .b { COLOR: blue; left: 0 }`)
    == [".btn color: .b blue beats .a red by order"]
}

test "importance comes before order" {
  expect report(`.a { top: 1 !important } .b { top: 2 !important } .c { top: 3 }`)
    == [".btn top: .b 2 beats .a 1 by order, .c 3 by importance"]

  expect report(`.a { top: 1 !important } .b { top: 1 }`)
    == [".btn top: .a 1 beats .b 1 by importance"]
}

test "a class that already had the new name competes too" {
  expect report(`.btn { top: 1 } .a { top: 2 }`) == [".btn top: .a 2 beats .btn 1 by order"]
}

test "each selector of a list competes by itself" {
  expect report(`.a:hover, p, .a { top: 1 } .b, .b:hover, p { top: 2 }`) == [
    ".btn top: .b 2 beats .a 1 by order",
    ".btn:hover top: .b:hover 2 beats .a:hover 1 by order",
  ]
}

test "only what an old selector used to get can lose" {
  expect report(`.a, .b, .c { top: 1 } .a { top: 2 } .b, .c { top: 3 }`)
    == [".btn top: .b 3 beats .a 2 by order"]
}

test "losers are in the order of the text, whichever selector came first" {
  expect report(`.b { top: 0 } .a { top: 1 } .b { top: 2 } .c { top: 3 }`)
    == [".btn top: .c 3 beats .a 1 by order, .b 2 by order"]

  expect report(`.b { top: 0 } .a, .b { top: 1 } .c { top: 3 }`)
    == [".btn top: .c 3 beats .a 1 by order, .b 1 by order"]
}

test "there's no conflict if the merge changes nothing for any selector" {
  css = each(
    `.a { top: 1 } .a { top: 2 }`,
    `.a { top: 1 } .\61 { top: 2 }`,
    `.a { top: 1PX } .b { top: /**/ 1px }`,
    `.a, .b { display: -webkit-flex; display: flex }`,
    `.a { top: 1 } .b { top: 2 } .a, .b { top: 3 }`,
    `.a { --x: 1 } .b { --X: 2 }`,
    `.a { top: 1 } .b:hover { top: 2 } @media print { .c { top: 3 } }`,
    `.a { top: 1 } .b, ..x { top: 2 }`,
  )

  expect report(css) == []
}

test "a conflict says what it's nested in" {
  expect report(`@media print { .a:hover { top: 1 } } .b { &:hover { @media print { top: 2 } } }`)
    == [".btn / @media print / &:hover top: &:hover 2 beats .a:hover 1 by order"]

  expect report(`@scope (.a) { top: 1; i { --x: 1 } } @scope (.b) { top: 2; i { --x: } }`) == [
    "@scope (.btn) top: @scope (.b) 2 beats @scope (.a) 1 by order",
    "@scope (.btn) / i --x: i  beats i 1 by order",
  ]
}

test "a declaration after a nested rule comes after it" {
  expect report(`.a { top: 1 } .b { & { top: 2 } top: 3 }`)
    == [".btn top: .b 3 beats .a 1 by order"]
}

test "both sides of a conflict are located" {
  conflict = conflicts_in("p, .a \{\n  top: 1 !important;\n}\n.b \{ top: 2 }")[0]
  loser = conflict.losers[0].contender
  expect conflict.winner.selector_location == Location { start: 3, end: 5, line: 1, column: 4 }
  expect conflict.winner.location == Location { start: 10, end: 27, line: 2, column: 3 }
  expect loser.location == Location { start: 36, end: 42, line: 4, column: 6 }
  expect conflict.winner.is_important and not loser.is_important
}

test "a shorthand competes with the properties that it sets" {
  expect report(`.a { background-color: red } .b { background: none }`)
    == [".btn background-color: .b none beats .a red by order"]

  expect report(`.a { border: 0 } .b { border-color: red }`)
    == [".btn border-color: .b red beats .a 0 by order"]

  expect report(`.a { border-top: 0 } .b { border-color: red }`)
    == [".btn border-top-color: .b red beats .a 0 by order"]

  expect report(`.a { border: 0; flex: 1 } .b { border-radius: 1; flex-wrap: wrap }`) == []
}

test "two of one shorthand make one conflict, unless all that they set is overridden" {
  expect report(`.a { gap: 1 } .b { gap: 2 }`) == [".btn gap: .b 2 beats .a 1 by order"]
  expect report(`.a { gap: 1 } .b { gap: 2 } .a, .b { row-gap: 3; column-gap: 4 }`) == []
}

test "an overridden longhand doesn't make its shorthand's conflict repeat" {
  expect report(`.b { margin-top: 0 } .a { margin: 1 } .b { margin: 2 } .c { margin: 3 }`)
    == [".btn margin: .c 3 beats .a 1 by order, .b 2 by order"]

  expect report(`.b { margin-top: 0 } .a, .b { margin: 1 } .c { margin: 3 }`)
    == [".btn margin: .c 3 beats .a 1 by order, .b 1 by order"]
}

test "`all` competes with everything that it resets" {
  expect report(`.a { margin: 1; --x: 1; direction: rtl } .b { all: unset }`)
    == [".btn margin: .b unset beats .a 1 by order"]

  expect report(`.a { all: revert } .b { all: unset }`)
    == [".btn all: .b unset beats .a revert by order"]
}

test "a position is the same however its formula is written" {
  expect report(`.a:nth-child(n+2) { top: 1 } .b:nth-child(1n+2) { top: 2 }`).size == 1
}

test "an escape in a value neither hides a conflict nor makes one" {
  expect report(`.a { top: 1\30 px } .b { top: 10px }`).size == 1
  expect report(`.a { mask: url(a\ ) } .b { mask: url(a\\) }`).size == 1
  expect report(`.a { mask: element(#\67) } .b { mask: element(#g) }`) == []
}

test "a property competes with its older name" {
  expect report(`.a { word-wrap: normal } .b { overflow-wrap: anywhere }`)
    == [".btn word-wrap: .b anywhere beats .a normal by order"]

  expect report(`.a { grid-gap: 1 } .b { row-gap: 2 }`)
    == [".btn row-gap: .b 2 beats .a 1 by order"]
  expect report(`.a { grid-gap: 1 } .b { gap: 1 }`) == []
}

test "older and rarer shorthands compete too" {
  expect report(`.a { page-break-after: always } .b { break-after: avoid }`).size == 1
  expect report(`.a { scroll-margin-block: 0 } .b { scroll-margin-block-end: 1px }`).size == 1
}

test "writing a property by its older name never changes who wins and loses" {
  (older, standard) = each(
    ("word-wrap", "overflow-wrap"),
    ("grid-gap", "gap"),
    ("grid-row-gap", "row-gap"),
    ("grid-column-gap", "column-gap"),
    ("font-stretch", "font-width"),
    ("color-adjust", "print-color-adjust"),
  )

  rival = each(older, standard, "all", "font", "gap", "row-gap", "top")
  css = each(`.a { $: 1 } .b { #: 1 }`, `.a { #: 1 } .b { $: 2 }`, `.a { $: 1; #: 2 } .b { #: 2 }`)
  outcomes = [older, standard].map(name => {
    conflicts_in(css.replace("$", name).replace("#", rival)).map(conflict => {
      (side(conflict.winner), conflict.losers.map(loser => side(loser.contender)))
    })
  })

  expect outcomes[0] == outcomes[1]
}

test "`&` can't stand for a pseudo-element, so such a rule overrides nothing" {
  expect report(`.a::before { top: 1 } .b::before { top: 2; & { top: 1 } }`)
    == [".btn::before top: .b::before 2 beats .a::before 1 by order"]

  expect report(`.a::before:hover { top: 1 } .b::before { &:hover { top: 2 } }`) == []
}

test "a pseudo-element doesn't change places with a pseudo-class" {
  expect report(`.a::cue:past { top: 1 } .b::past:cue { top: 2 }`) == []
}

test "an `:is()` whose selectors have all become one competes with that selector" {
  expect report(`.c:hover { top: 0 } .a, .b { &:hover { top: 1 } } :is(.a, .b):hover { top: 2 }`)
    == [":is(.btn, .btn):hover top: :is(.a, .b):hover 2 beats .c:hover 0 by order"]

  expect report(`.a, .b { &:hover { top: 1 } } :is(.a, .c):hover { top: 2 }`).size == 1
}

test "`&` competes with its one parent, wherever that's written out" {
  expect report(`.a { && { top: 1 } } .b.b { top: 2 }`).size == 1
  expect report(`.x .a { :not(&) { top: 1 } } :not(.x .b) { top: 2 }`).size == 1
}

fn invalid_declarations(css: Str) -> List<Text> {
  unparsed = merged(css, "").unparsed
  expect unparsed.all(part => part.reason == :invalid_declaration)
  unparsed.map(part => "{css[part.location.start..part.location.end]}")
}

test "a hack for an old browser doesn't hide a conflict" {
  css = `.a{width:1px;width:2px\9}.b{width:3px;width:2px\9}`
  expect report(css) == [".btn width: .b 3px beats .a 1px by order"]
  expect invalid_declarations(css) == [`width:2px\9`, `width:2px\9`]
  expect merged(css).css == `.btn{width:1px;width:2px\9}.btn{width:3px;width:2px\9}`
}

test "a hack for an old browser doesn't make a conflict" {
  (css, hack) = each(
    (`.a{color:red}.b{color:red;color:blue \9}`, `color:blue \9`),
    (`.a{top:1px;top:2px\0/}.b{top:1px}`, `top:2px\0/`),
    (`.a{top:1px}.b{top:2px\9 !important}`, `top:2px\9 !important`),
  )

  expect report(css) == []
  expect invalid_declarations(css) == [hack]
}

test "a string or a custom property isn't a hack" {
  css = `.a{content:"\9";--v:1\9}.b{content:"x";--v:2}`
  expect invalid_declarations(css) == []
  expect report(css)
    == [`.btn content: .b "x" beats .a "\9" by order`, `.btn --v: .b 2 beats .a 1\9 by order`]
}

test "`:where()` doesn't compete with `:is()`, which is more specific" {
  expect report(`.a:is(.x, .y){color:red} .b:where(.x, .y){color:blue}`) == []
}

test "`&` counts in an argument's argument" {
  expect report(`.a{ :is(.x, :not(&)){color:red} } :is(.x, :not(.b)){color:blue}`)
    == [":is(.x, :not(.btn)) color: :is(.x, :not(.b)) blue beats :is(.x, :not(&)) red by order"]
}

test "a scope's limit is relative to its root, and not to the rule around it" {
  css = `.p{ @scope (.a) to (.x){ i{color:red} } } @scope (.p .b) to (.x){ i{color:blue} }`
  expect report(css) == ["@scope (.p .btn) to (.x) / i color: i blue beats i red by order"]
}

// Each gain's value, and the members that gain it.
fn gained(css: Str) -> List<Text> {
  merged(css).gains.map(gain => "{gain.winner.value} for {gain.members.join(" ")}")
}

test "a rule that's nested in `:scope` is identical to its flat form" {
  css = `@scope(.a){:scope{.dark &{color:red}}}@scope(.b){.dark :scope{color:blue}}`
  expect report(css)
    == ["@scope(.btn) / .dark :scope color: .dark :scope blue beats .dark & red by order"]
  expect gained(css) == []

  same = css.replace("blue", "red")
  expect report(same) == [] and gained(same) == []
}

test "`:scope` isn't under the scope's root, though a selector without it is" {
  css = `@scope(.a){:scope{color:red}}@scope(.b){& :scope{color:blue}}`
  expect report(css) == []
  expect gained(css) == ["red for b", "blue for a"]
  expect gained(css.replace("blue", "red")) == ["red for b", "red for a"]

  without = css.replace(":scope", "i")
  expect report(without) == ["@scope(.btn) / & i color: & i blue beats i red by order"]
  expect gained(without) == []
}

test "a child in `:has()` isn't a sibling, whatever else is asked of it" {
  css = each(
    `.x:has(> :is(* + .a)){top:0}.x:has(+ :is(* > .b)){top:1px}`,
    `* + .a{.x:has(> &){top:0}}* > .b{.x:has(+ &){top:1px}}`,
  )

  expect report(css) == []
  expect gained(css) == ["0 for b", "1px for a"]
}

test "`:has()` selectors that ask the same still conflict" {
  css = `.x:has(> :is(* + .a)){top:0}.x:has(> :is(* + .b)){top:1px}`
  expect report(css).size == 1
  expect gained(css) == []
}
