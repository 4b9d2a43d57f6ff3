import /tests/helpers { rows_of }
import ./stylesheet

fn families_in(css: Str, rows: Str) -> Families {
  tokens = Tokens(css)
  Families(rows_of(rows), tokens, stylesheet.parse(tokens).classes)
}

fn listed(css: Str, rows: Str) -> Text {
  var found = families_in(css, rows).by_name
  found.retain((_, members) => members.size > 1)
  found.map((name, members) => "{name}={members.join("")}").join(" ")
}

test listed {
  "", "a>x b>x c>y d>y"           => "x=ab y=cd"
  "", "a>x a>x"                   => ""
  "", "a>x x>x"                   => "x=ax"
  `.x{}`, "x>x"                   => ""
  `.x{}`, "a>x"                   => "x=ax"
  `@scope (:not(.\78)){}`, "a>x"  => "x=ax"
  `.x{}`, "a>x x>y"               => ""
  `.x{}.y{}`, "a>x b>x x>y"       => "x=ab y=xy"
  `.x..y{} #x, .X{top:.x}`, "a>x" => ""
}

test "only the members of families are mentioned" {
  found = families_in(`.x .c .\61 .d{}`, "a>x c>y")
  expect found.mentions == [Mention { at: 1, name: "x" }, Mention { at: 5, name: "a" }]
  expect found.family_of("a") == "x"
  expect found.members("x") == ["a", "x"]
}
