// Which selectors become identical, if they have pseudo-classes, pseudo-elements or `&`.

import ./helpers { conflicts_in, gains_of, merged }

test "a position is the same however its formula is written" {
  expect conflicts_in(`.a:nth-child(n+2) { top: 1 } .b:nth-child(1n+2) { top: 2 }`).size == 1
}

test "a pseudo-element doesn't change places with a pseudo-class" {
  expect conflicts_in(`.a::cue:past { top: 1 } .b::past:cue { top: 2 }`) == []
}

test "`:where()` doesn't compete with `:is()`, which is more specific" {
  expect conflicts_in(`.a:is(.x, .y){color:red} .b:where(.x, .y){color:blue}`) == []
}

test "an `:is()` whose selectors have all become one competes with that selector" {
  expect conflicts_in(
    `.c:hover { top: 0 } .a, .b { &:hover { top: 1 } } :is(.a, .b):hover { top: 2 }`
  ) == [":is(.btn, .btn):hover top: :is(.a, .b):hover 2 beats .c:hover 0 by order"]

  expect conflicts_in(`.a, .b { &:hover { top: 1 } } :is(.a, .c):hover { top: 2 }`).size == 1
}

test "`&` competes with its one parent, wherever that's written out" {
  expect conflicts_in(`.a { && { top: 1 } } .b.b { top: 2 }`).size == 1
  expect conflicts_in(`.x .a { :not(&) { top: 1 } } :not(.x .b) { top: 2 }`).size == 1
}

test "`&` counts in an argument's argument" {
  expect conflicts_in(`.a{ :is(.x, :not(&)){color:red} } :is(.x, :not(.b)){color:blue}`)
    == [":is(.x, :not(.btn)) color: :is(.x, :not(.b)) blue beats :is(.x, :not(&)) red by order"]
}

test "`&` can't stand for a pseudo-element, so such a rule overrides nothing" {
  expect conflicts_in(`.a::before { top: 1 } .b::before { top: 2; & { top: 1 } }`)
    == [".btn::before top: .b::before 2 beats .a::before 1 by order"]

  expect conflicts_in(`.a::before:hover { top: 1 } .b::before { &:hover { top: 2 } }`) == []
}

test "a child in `:has()` isn't a sibling, whatever else is asked of it" {
  css = each(
    `.x:has(> :is(* + .a)){top:0}.x:has(+ :is(* > .b)){top:1px}`,
    `* + .a{.x:has(> &){top:0}}* > .b{.x:has(+ &){top:1px}}`,
  )

  expect conflicts_in(css) == []
  expect merged(css).gains.map(gain => (gain.winner.value, gain.members))
    == [("0", ["b"]), ("1px", ["a"])]
}

test "`:has()` selectors that ask the same still conflict" {
  css = `.x:has(> :is(* + .a)){top:0}.x:has(> :is(* + .b)){top:1px}`
  expect conflicts_in(css).size == 1
  expect gains_of(merged(css)) == ""
}
