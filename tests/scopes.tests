// Which selectors become identical in `@scope`.

import ./helpers { conflicts_in, gains_of, merged }

test "a scope's limit is relative to its root, and not to the rule around it" {
  css = `.p{ @scope (.a) to (.x){ i{color:red} } } @scope (.p .b) to (.x){ i{color:blue} }`
  expect conflicts_in(css) == ["@scope (.p .btn) to (.x) / i color: i blue beats i red by order"]
}

test "a rule that's nested in `:scope` is identical to its flat form" {
  css = `@scope(.a){:scope{.dark &{color:red}}}@scope(.b){.dark :scope{color:blue}}`
  expect conflicts_in(css)
    == ["@scope(.btn) / .dark :scope color: .dark :scope blue beats .dark & red by order"]
  expect gains_of(merged(css)) == ""

  same = css.replace("blue", "red")
  expect conflicts_in(same) == [] and gains_of(merged(same)) == ""
}

test "`:scope` isn't under the scope's root, though a selector without it is" {
  css = `@scope(.a){:scope{color:red}}@scope(.b){& :scope{color:blue}}`
  expect conflicts_in(css) == []
  expect gains_of(merged(css)) == ":scope color:red for b; & :scope color:blue for a"
  expect gains_of(merged(css.replace("blue", "red")))
    == ":scope color:red for b; & :scope color:red for a"

  without = css.replace(":scope", "i")
  expect conflicts_in(without) == ["@scope(.btn) / & i color: & i blue beats i red by order"]
  expect gains_of(merged(without)) == ""
}
