fn spelled(value: Str) -> Text {
  tokens = Tokens(value)
  canonical(tokens, Run { start: 0, end: tokens.items.size })
}

fn are_alike(first: Str, second: Str) -> Bool { spelled(first) == spelled(second) }

test "equal numbers with the same unit are alike, anywhere in a value" {
  (first, second) = each((".9", "+0.90"), ("1e2px", "100.0PX"), ("50%", "5E1%"), ("-0s", "0s"))
  place = each("$", "a $ b", "f(g(1,$))", "[$]", "1/$", "calc(1px - $)")
  expect are_alike(place.replace("$", first), place.replace("$", second))
}

test are_alike {
  "1em", "10e-1em"                       => true
  "1px", "-1px"                          => false
  "1px", "1em"                           => false
  "1in", "96px"                          => false
  "1s", "1000ms"                         => false
  ".5", "50%"                            => false
  "1%", `1\%`                            => false
  "1e3", `1\65 3`                        => false
  "1e10", `1e1\30`                       => false
  "1.5", "1 .5"                          => false
  "1e400", "1e401"                       => false
  "9007199254740992", "9007199254740993" => false
  "a1", "a01"                            => false
  "'.5'", "'0.5'"                        => false
  "url(.5)", "url(0.5)"                  => false
  "calc(1px + 2px)", "calc(1px +2px)"    => false
}
