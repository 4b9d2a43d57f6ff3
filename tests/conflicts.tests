// Which declarations compete once their selectors are identical, and which of them wins.

import classmerge { Location }
import ./helpers { conflicts_in, merged, side }

test "the later declaration wins" {
  expect conflicts_in(`.a { color: red; top: 0 } .b { COLOR: blue; left: 0 }`)
    == [".btn color: .b blue beats .a red by order"]
}

test "importance comes before order" {
  expect conflicts_in(`.a { top: 1 !important } .b { top: 2 !important } .c { top: 3 }`)
    == [".btn top: .b 2 beats .a 1 by order, .c 3 by importance"]

  expect conflicts_in(`.a { top: 1 !important } .b { top: 1 }`)
    == [".btn top: .a 1 beats .b 1 by importance"]
}

test "a class that already had the new name competes too" {
  expect conflicts_in(`.btn { top: 1 } .a { top: 2 }`) == [".btn top: .a 2 beats .btn 1 by order"]
}

test "each selector of a list competes by itself" {
  expect conflicts_in(`.a:hover, p, .a { top: 1 } .b, .b:hover, p { top: 2 }`) == [
    ".btn top: .b 2 beats .a 1 by order",
    ".btn:hover top: .b:hover 2 beats .a:hover 1 by order",
  ]
}

test "only what an old selector used to get can lose" {
  expect conflicts_in(`.a, .b, .c { top: 1 } .a { top: 2 } .b, .c { top: 3 }`)
    == [".btn top: .b 3 beats .a 2 by order"]
}

test "losers are in the order of the text, whichever selector came first" {
  expect conflicts_in(`.b { top: 0 } .a { top: 1 } .b { top: 2 } .c { top: 3 }`)
    == [".btn top: .c 3 beats .a 1 by order, .b 2 by order"]

  expect conflicts_in(`.b { top: 0 } .a, .b { top: 1 } .c { top: 3 }`)
    == [".btn top: .c 3 beats .a 1 by order, .b 1 by order"]
}

test "there's no conflict if the merge changes nothing for any selector" {
  css = each(
    `.a { top: 1 } .a { top: 2 }`,
    `.a { top: 1 } .\61 { top: 2 }`,
    `.a { top: 1PX } .b { top: /**/ 1px }`,
    `.a, .b { display: -webkit-flex; display: flex }`,
    `.a { top: 1 } .b { top: 2 } .a, .b { top: 3 }`,
    `.a { --x: 1 } .b { --X: 2 }`,
    `.a { top: 1 } .b:hover { top: 2 } @media print { .c { top: 3 } }`,
    `.a { top: 1 } .b, ..x { top: 2 }`,
  )

  expect conflicts_in(css) == []
}

test "a conflict says what it's nested in" {
  expect conflicts_in(
    `@media print { .a:hover { top: 1 } } .b { &:hover { @media print { top: 2 } } }`
  ) == [".btn / @media print / &:hover top: &:hover 2 beats .a:hover 1 by order"]

  expect conflicts_in(`@scope (.a) { top: 1; i { --x: 1 } } @scope (.b) { top: 2; i { --x: } }`)
    == [
      "@scope (.btn) top: @scope (.b) 2 beats @scope (.a) 1 by order",
      "@scope (.btn) / i --x: i  beats i 1 by order",
    ]
}

test "a declaration after a nested rule comes after it" {
  expect conflicts_in(`.a { top: 1 } .b { & { top: 2 } top: 3 }`)
    == [".btn top: .b 3 beats .a 1 by order"]
}

test "both sides of a conflict are located" {
  conflict = merged("p, .a \{\n  top: 1 !important;\n}\n.b \{ top: 2 }").conflicts[0]
  loser = conflict.losers[0].contender
  expect conflict.winner.selector_location == Location { start: 3, end: 5, line: 1, column: 4 }
  expect conflict.winner.location == Location { start: 10, end: 27, line: 2, column: 3 }
  expect loser.location == Location { start: 36, end: 42, line: 4, column: 6 }
  expect conflict.winner.is_important and not loser.is_important
}

test "a shorthand competes with the properties that it sets" {
  expect conflicts_in(`.a { background-color: red } .b { background: none }`)
    == [".btn background-color: .b none beats .a red by order"]

  expect conflicts_in(`.a { border: 0 } .b { border-color: red }`)
    == [".btn border-color: .b red beats .a 0 by order"]

  expect conflicts_in(`.a { border-top: 0 } .b { border-color: red }`)
    == [".btn border-top-color: .b red beats .a 0 by order"]

  expect conflicts_in(`.a { border: 0; flex: 1 } .b { border-radius: 1; flex-wrap: wrap }`) == []
}

test "two of one shorthand make one conflict, unless all that they set is overridden" {
  expect conflicts_in(`.a { gap: 1 } .b { gap: 2 }`) == [".btn gap: .b 2 beats .a 1 by order"]
  expect conflicts_in(`.a { gap: 1 } .b { gap: 2 } .a, .b { row-gap: 3; column-gap: 4 }`) == []
}

test "an overridden longhand doesn't make its shorthand's conflict repeat" {
  expect conflicts_in(`.b { margin-top: 0 } .a { margin: 1 } .b { margin: 2 } .c { margin: 3 }`)
    == [".btn margin: .c 3 beats .a 1 by order, .b 2 by order"]

  expect conflicts_in(`.b { margin-top: 0 } .a, .b { margin: 1 } .c { margin: 3 }`)
    == [".btn margin: .c 3 beats .a 1 by order, .b 1 by order"]
}

test "`all` competes with everything that it resets" {
  expect conflicts_in(`.a { margin: 1; --x: 1; direction: rtl } .b { all: unset }`)
    == [".btn margin: .b unset beats .a 1 by order"]

  expect conflicts_in(`.a { all: revert } .b { all: unset }`)
    == [".btn all: .b unset beats .a revert by order"]
}

test "a property competes with its older name" {
  expect conflicts_in(`.a { word-wrap: normal } .b { overflow-wrap: anywhere }`)
    == [".btn word-wrap: .b anywhere beats .a normal by order"]

  expect conflicts_in(`.a { grid-gap: 1 } .b { row-gap: 2 }`)
    == [".btn row-gap: .b 2 beats .a 1 by order"]
  expect conflicts_in(`.a { grid-gap: 1 } .b { gap: 1 }`) == []
}

test "older and rarer shorthands compete too" {
  expect conflicts_in(`.a { page-break-after: always } .b { break-after: avoid }`).size == 1
  expect conflicts_in(`.a { scroll-margin-block: 0 } .b { scroll-margin-block-end: 1px }`).size == 1
}

test "writing a property by its older name never changes who wins and loses" {
  (older, standard) = each(
    ("word-wrap", "overflow-wrap"),
    ("grid-gap", "gap"),
    ("grid-row-gap", "row-gap"),
    ("grid-column-gap", "column-gap"),
    ("font-stretch", "font-width"),
    ("color-adjust", "print-color-adjust"),
  )

  rival = each(older, standard, "all", "font", "gap", "row-gap", "top")
  css = each(`.a { $: 1 } .b { #: 1 }`, `.a { #: 1 } .b { $: 2 }`, `.a { $: 1; #: 2 } .b { #: 2 }`)
  outcomes = [older, standard].map(name => {
    merged(css.replace("$", name).replace("#", rival)).conflicts.map(conflict => {
      (side(conflict.winner), conflict.losers.map(loser => side(loser.contender)))
    })
  })

  expect outcomes[0] == outcomes[1]
}
