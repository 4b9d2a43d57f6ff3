fn whole(tokens: Tokens) -> Run { Run { start: 0, end: tokens.items.size } }

fn are_alike(first: Str, second: Str) -> Bool {
  (a, b) = (Tokens(first), Tokens(second))
  canonical(a, whole(a)) == canonical(b, whole(b))
}

test are_alike {
  "rgb(0,0,0)", "RGB( 0, /* green */ 0, 0 )" => true
  "1PX solid #FFF", "1px\n  solid #fff"      => true
  `"a"`, `'\61'`                             => true
  "url(a.png)", `url( "a.png" )`             => true
  `r\65 d`, "red"                            => true
  "url(a.png)", "url(A.png)"                 => false
  "Spin", "spin"                             => false
  "var(--A)", "var(--a)"                     => false
  "--F(1)", "--f(1)"                         => false
  "element(#Logo)", "element(#logo)"         => false
  "'a  b'", "'a b'"                          => false
  "'a'", "a"                                 => false
  `a\ b`, "a b"                              => false
  `"a' 'b"`, "'a' 'b'"                       => false
  "calc(1px - (2px))", "calc(1px -(2px))"    => false
  "1 +", "1+"                                => true
  `a\ f(1)`, "a f(1)"                        => false
  "1/**/px", "1px"                           => false
  "calc(1px + 2px)", "calc(1px+ 2px)"        => false
}

test "a media query ignores case, except in custom names" {
  tokens = Tokens("SCREEN and (--Wide)")
  expect canonical_ignoring_case(tokens, whole(tokens)) == "screen and ( --Wide )"
}

// Each form of token that can hold a name or text, with `$` for one of its characters.
const forms = `$ x$ $x $( @x$ #x$ 1$ 1$3 1x$ '$' url($) url($x)`

test "tokens are alike just if they have the same form and characters, however those are escaped" {
  var seen = Set<Text>()
  for form in forms.words() {
    for character in ` \%.'()+-0eg`.chars {
      code = Int(character).hex(6)
      var escapes: List<Text> = ["\\{code}", "\\{code} "]
      if character.to_digit(16) is none { escapes.push("\\{character}") }
      if character == 'g' { escapes.push("g") }

      first = Tokens(form.replace("$", escapes[0]))
      for escape in escapes { expect are_alike(first.css, form.replace("$", escape)) }

      spelled = canonical(first, whole(first))
      expect not seen.has(spelled)
      seen.add(spelled)
    }
  }

  // An escape never stands for syntax.
  for plain in ["1%", "10", "1.3", "1e3", "1x 3", "1x (", "0", "+", "("] {
    tokens = Tokens(plain)
    expect not seen.has(canonical(tokens, whole(tokens)))
  }
}
