// `margin` takes lengths. tests/value_grammar_model.tests tries other slots.
fn spelled(value: Str) -> Text {
  tokens = Tokens(value)
  canonical(tokens, "margin", Run { start: 0, end: tokens.items.size })
}

fn are_alike(first: Str, second: Str) -> Bool { spelled(first) == spelled(second) }

test "equal numbers with the same unit are alike, anywhere in a margin" {
  (first, second) = each((".9", "+0.90"), ("1e2px", "100.0PX"), ("50%", "5E1%"), ("-0s", "0s"))
  pattern = each("$", "a $ b", "f(g(1,$))", "[$]", "1/$", "calc(1px - $)")
  expect are_alike(pattern.replace("$", first), pattern.replace("$", second))
}

test are_alike {
  "1em", "10e-1em"                       => true
  "1px", "-1px"                          => false
  "1px", "1em"                           => false
  "1in", "96px"                          => false
  "1s", "1000ms"                         => false
  ".5", "50%"                            => false
  "1%", `1\%`                            => false
  "1e3", `1\65 3`                        => false
  "1e10", `1e1\30`                       => false
  "1.5", "1 .5"                          => false
  "1e400", "1e401"                       => false
  "9007199254740992", "9007199254740993" => false
  "a1", "a01"                            => false
  "'.5'", "'0.5'"                        => false
  "url(.5)", "url(0.5)"                  => false
  "calc(1px + 2px)", "calc(1px +2px)"    => false
}

// The units are put together here, so that a slip in the other list shows.
test "where a length is wanted, a zero length is a plain zero, but no other number loses its unit" {
  var units: List<Text> = ["cm", "mm", "Q", "in", "pc", "pt", "px", "PX", `p\78`, `\65m`]
  for font in ["em", "ex", "cap", "ch", "ic", "lh"] { units.append(["{font}", "r{font}"]) }
  for box in ["v", "sv", "lv", "dv", "cq"] {
    for side in ["w", "h", "i", "b", "min", "max"] { units.push("{box}{side}") }
  }

  for unit in units {
    for zero in ["0", "-0.0", "+.0", "0e5"] { expect are_alike("0", "{zero}{unit}") }
    expect not are_alike("1", "1{unit}")
    expect not are_alike("0", "1e-999{unit}")
  }
}

test "other zeros keep their units" {
  units = `% s ms deg grad rad turn hz khz fr dpi dpcm dppx x e pxx p px- \%`.words().list()
  spellings = units.map(unit => spelled("0{unit}"))
  expect Set.of(spellings + [spelled("0")]).size == units.size + 1
  expect units.map(unit => spelled("-0.0{unit.upper_ascii()}")) == spellings
}

// The model is each color's four channels. Hashes of other lengths are only themselves.
test "hex colors are alike just if their channels are" {
  var spellings = Map<List<Int>, Text>(), colors = Map<Text, List<Int>>()
  for size in 1..=9 {
    for bits in 0..1 << size {
      digits = List.filled_by(size, at => if (bits >> at) & 1 == 1 { 15 } else { 3 })
      channels: List<Int> = match size {
        3 | 4 => digits.map(digit => digit * 17)
        6 | 8 => digits.chunks(2).map(pair => pair[0] * 16 + pair[1])
        else => digits
      }

      color = if channels.size == 3 { channels + [255] } else { channels }
      word = spelled("#" + digits.map(digit => digit.hex(1)).join(""))
      expect spellings.get_or_insert(color, word) == word
      expect colors.get_or_insert(word, color) == color
    }
  }
}

test "only a hex color is lengthened" {
  (first, second, is_same) = each(
    ("#aBc", "#AAbbCCfF", true),
    (`#\61 bc`, "#aabbcc", true),
    ("linear-gradient(#abc, #0008)", "linear-gradient(#aabbcc, #00000088)", true),
    ("element(#a) #abc", "element(#a) #aabbcc", true),
    ("element(#Add)", "element(#add)", false),
    ("element(#add)", "element(#aadddd)", false),
    ("-MOZ-Element( #add )", "-MOZ-Element( #addf )", false),
    ("#xyz", "#xxyyzz", false),
    ("url(#abc)", "url(#aabbcc)", false),
    ("'#abc'", "'#aabbcc'", false),
    ("abc", "aabbcc", false),
  )

  expect are_alike(first, second) == is_same
}
