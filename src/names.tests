test unescape {
  "btn"        => "btn"
  `sm\:btn`    => "sm:btn"
  `\62tn`      => "btn"
  `\62 tn`     => "btn"
  "\\62\r\ntn" => "btn"
  `\000062a`   => "ba"
  `a\ b`       => "a b"
  `\é`         => "é"
  `\1F600`     => "😀"
  `a\\b`       => `a\b`
  "a\\\nb"     => "ab"
  "a\\\r\nb"   => "ab"
  "a\\\u{c}b"  => "ab"
  `a\`         => `a\`
  `\0`         => "\u{fffd}"
  `\d800`      => "\u{fffd}"
  `\110000`    => "\u{fffd}"
  "a\u{0}"     => "a\u{fffd}"
}

test escape {
  "btn-2_é" => "btn-2_é"
  "w-1/2"   => `w-1\/2`
  "2xl"     => `\32 xl`
  "-2"      => `-\32 `
  "-"       => `\-`
  "--"      => `\--`
  "--2"     => "--2"
  "a\u{1}"  => `a\1 `
  "a\u{7f}" => `a\7f `
}

test starts_name {
  "a", 0    => true
  "-a", 0   => true
  "--", 0   => true
  `-\31`, 0 => true
  "-", 0    => false
  "-1", 0   => false
  "1", 0    => false
  "\\\n", 0 => false
  "a", 1    => false
}

test name_end {
  ".btn-a:hover", 1 => 6
  `.\61 .b`, 1      => 5
  `.\61  .b`, 1     => 5
  `.a\.b`, 1        => 5
  `.a\`, 1          => 2
}

test without_vendor {
  "-webkit-keyframes" => "keyframes"
  "font-face"         => "font-face"
  "--media"           => "--media"
  "-x"                => "-x"
}

test "an escaped name is one identifier, and reads back the same" (first: Char, rest: Text) {
  name = "{first}{rest}"
  written = escape(name)
  expect starts_name(written, 0)
  expect name_end(written + " a", 0) == written.size
  expect unescape(written) == name.replace("\u{0}", "\u{fffd}")
}
