import classmerge { Exclusion, Location }
import ./helpers { merged, two_families }

// `solo` is in a family of one.
const rows = "{two_families} solo>alone"

// `marked` has a `«` before each exclusion that's expected, and a `»` after it.
fn expect_exclusions(marked: Str) {
  css = marked.replace("«", "").replace("»", "")
  var found = "", copied = 0
  for Exclusion { location, written } in merged(css, rows).exclusions {
    found.add("{css[copied..location.start]}«{written}»")
    copied = location.end
  }

  expect found + css[copied..] == marked
}

test "an exclusion locates a class's name, without its dot" {
  expect merged(`.a:not(.b){color:red}`, rows).exclusions
    == [Exclusion { location: Location { start: 8, end: 9, line: 1, column: 9 }, written: "b" }]
}

test "a member inside `:not()` or a scope's limit is an exclusion" {
  expect_exclusions(
    each(
      `.a:not(.«t»){top:0}`,
      `@scope (.a) to (.«c»){i{top:0}}`,
      `@scope TO (p > .«a», :is(.«t»)){}`,
      `@scope (.a:not(.«b»).c){}`,
      `:NOT(.«\61», .x .«btn»):is(.b) .c{}`,
      `:not(:not(.«a») .«b», :has(> .«c»), :nth-child(2 of .«u»)){}`,
      `p{@media print{:is(.a, :-moz-not(.«b»)){}}}`,
    )
  )
}

test "an `&` inside `:not()` is one if it stands for a selector with a member in it" {
  expect_exclusions(
    each(
      `.a{i:not(«&»){top:0}}`,
      `.a.t{&:not(.«b», «&» > «&», .«c»){}}`,
      `p, :has(.a){@media print{i{:not(:is(«&»)){}}}}`,
      `:not(.«a»){:not(«&»){}}`,
      `.a{@scope (:not(«&»)){}}`,
      `@scope (p){.a{:not(«&»){}}}`,
    )
  )
}

test "a scope's root isn't a selector that `&` stands for" {
  expect_exclusions(
    each(
      `@scope (.a){i:not(&){}}`,
      `.a{@scope (p){i{:not(&){}}}}`,
      `.a{@scope (p) to (& > i, :not(&)){}}`,
    )
  )
}

test "nothing else is an exclusion" {
  expect_exclusions(
    each(
      `.a:not(.off){color:red}`,
      `.a:not(.solo, #b, [b], b){}`,
      `.solo{:not(&){}} .a{} p{:not(&){}} :not(&){}`,
      `.a, p:not(&){:is(&):has(&):where(.b){}}`,
      `to :is(.a), .not :is(.b), :not(p).c{}`,
      `.a{@supports not (selector(:not(&, .b))){--x:not(& .b)}}`,
      `:not(::view-transition-old(.a)){}`,
    )
  )
}

test "unparsed parts have no exclusions" {
  css = `.a:not(.b) ..x{color:red}`
  expect merged(css, rows).unparsed.map(part => part.reason) == [:invalid_selector]
  expect_exclusions(each(css, `.a{:not(&)..x{:not(.b){}}}`, `@mixin x{:not(.a){}}`, `:not(.a){`))
}
