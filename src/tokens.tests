// The tokens as they're written, with a bar between them.
fn split(css: Str) -> Text {
  tokens = Tokens(css)
  List.filled_by(tokens.items.size, at => "{tokens.written(at)}").join("|")
}

test split {
  ".a>b:not(#c)"         => ".|a|>|b|:|not(|#c|)"
  "a/* .b */c/**/"       => "a|c"
  "/*/ a */b"            => "b"
  "1.5em .5 a.5b 1.a"    => "1.5em|.5|a|.5b|1|.|a"
  "+1e-3px 1e+ 50% 2n-1" => "+1e-3px|1e|+|50%|2n-1"
  `'a\'b' "/*" c`        => `'a\'b'|"/*"|c`
  "'a\\\r\nb' c"         => "'a\\\r\nb'|c"
  "'a\nb"                => "'a|b"
  `URL( a/*;\).png ) b`  => `URL( a/*;\).png )|b`
  `\75rl(a.b) c`         => `\75rl(a.b)|c`
  "url( 'a)' )"          => "url(|'a)'|)"
  "-1E3.a -.5"           => "-1E3|.|a|-.5"
  "1E+3"                 => "1E+3"
  "a\u{c}b"              => "a|b"
  "<!--a -->"            => "<!--|a|-->"
  "\u{feff}é.b"          => "é|.|b"
}

fn first_token(css: Str) -> (Kind, Text) {
  tokens = Tokens(css)
  (tokens.items[0].kind, tokens.meaning(0))
}

test first_token {
  `\61 b`        => (:name, "ab")
  "is("          => (:function, "is")
  `@\6d edia`    => (:at_keyword, "media")
  "@ media"      => (:mark('@'), "@")
  "#00f"         => (:hash, "00f")
  "# a"          => (:mark('#'), "#")
  `"a\"b"`       => (:string, `a"b`)
  "url( a.png )" => (:url, "a.png")
  "url(a b) c"   => (:broken, "url(a b)")
  "url(a'b) c"   => (:broken, "url(a'b)")
  "url(a"        => (:broken, "url(a")
  "'a"           => (:broken, "'a")
  "/* a"         => (:broken, "/* a")
}

test "a URL without quotes is broken by a quote, a bracket, a control or a lone backslash" {
  url = "url(a{each("\"", "'", "(", "\u{1}", "\u{1f}", "\u{7f}", "\\\n")})"
  expect Tokens(url).items.map(token => token.kind) == [:broken]
}

fn function_names(css: Str) -> Text {
  tokens = Tokens(css)
  List.filled_by(tokens.items.size, at => tokens.function_name(at) else "_").join(" ")
}

test function_names {
  "calc(1)"          => "calc _ _"
  `-MOZ-\45 lement(` => "element"
  "--My-F("          => "--my-f"
  "calc ("           => "_ _"
  ""                 => ""
}

fn semicolon_index(css: Str) -> Size {
  tokens = Tokens(css)
  tokens.find_mark(Run { start: 0, end: tokens.items.size }, ";")
}

test semicolon_index {
  "a ; b"            => 1
  "f( ; ) [ ; ] ; b" => 6
  "( ] ; ) ; b"      => 4
  "( [ ) ; b"        => 5
  ") ; b"            => 1
}

test "a comment isn't whitespace" {
  expect Tokens("a/**/b /**/c").items.map(token => token.follows_space) == [false, false, true]
}
