// A selector on the `class` attribute is reported just if a row changes what it matches.

import classmerge { AttributeSelector, Location }
import ./helpers { merged, texts_of }

// Returns each selector that's reported, with its row.
fn reports(css: Str, pairs: Str = "a>btn b>btn") -> List<Text> {
  merged(css, pairs).attribute_selectors.map(it => {
    "{css[it.location.start..it.location.end]} {it.old_name}>{it.new_name}"
  })
}

test "a selector on the class attribute is left as written, and located" {
  result = merged(`[class~="a"], .b { color: red }`)
  location = Location { start: 0, end: 12, line: 1, column: 1 }
  expect result.css == `[class~="a"], .btn { color: red }`
  expect result.unparsed == []
  expect result.attribute_selectors
    == [AttributeSelector { location, old_name: "a", new_name: "btn" }]
}

test "a selector is reported if it stops matching, or begins to" {
  selector = each(
    `[class^="btn-"]`,
    `[class*=" btn-"]`,
    `[class$="-old"]`,
    `[class~="btn"]`,
    `[class|="btn"]`,
  )

  expect reports(selector + `{}`, "btn-old>btn") == ["{selector} btn-old>btn"]
  expect reports(`[class*="btn"], [class], [data-x~="btn-old"] {}`, "btn-old>btn") == []
}

test "a selector is reported once, with the first row that changes it" {
  expect reports(`[class^="btn-"] {}`, "cta>btn-main btn-old>btn")
    == [`[class^="btn-"] cta>btn-main`]

  expect reports(`[class="b a"], [class~=b] {}`, "x>y b>b2 a>a2 c>b b>b2")
    == [`[class="b a"] b>b2`, `[class~=b] b>b2`]

  expect reports(`[class="b a"] {}`, "b>b a>c") == [`[class="b a"] a>c`]
}

test "reports are in the order of the text, however deep each selector is" {
  expect reports(`@scope ([CLASS="x a"]) { i:not([class~=A i]) {} }`)
    == [`[CLASS="x a"] a>btn`, `[class~=A i] a>btn`]

  expect reports(
    `:is(:not([class=b]), [class$=a])[class=btn] { [class=a] {} } [class^=b] {}`,
    "a>b",
  ) == ["[class=b] a>b", "[class$=a] a>b", "[class=a] a>b", "[class^=b] a>b"]
}

test "how a selector is spelled doesn't matter" {
  selector = each(
    `[ class /* x */ ~= 'a' ]`,
    `[\63 lAss~=\61]`,
    `[class="x\9 \61"]`,
    `[class$="x\a a"]`,
    `[class^="a\d x"]`,
    `[class*="\c a "]`,
    `[class~="A"\49]`,
    `[class~=a S]`,
    `[*|class~=a]`,
    `[|class|=a]`,
  )

  expect reports(selector + `{}`) == ["{selector} a>btn"]
}

test "other attributes, and selectors that no row changes, aren't reported" {
  css = each(
    `[class~=A], [class~="a-b"], [class~="a b"], [class*=""], [svg|class~=a] {}`,
    `[class~=A s], [class="x\b a"], [class="x\a0 a"], [classes~=a], [\*|class~=a], [\|class~=a] {}`,
    `[class|a~=a], [x="[class~=a]"], /* [class~=a] */ :x([class~=a b], [class~=], []) {}`,
  )

  expect reports(css) == []
  expect merged(css, "a>btn").unparsed == []
}

test "only ASCII letters ignore case" {
  expect reports(`[class~="É" i], [class~="éX" i] {}`, "é>y éx>y") == [`[class~="éX" i] éx>y`]
}

test "a selector in an unparsed rule is only reported as that" {
  result = merged(`[class~="a"] ..x {}`, "a>btn")
  expect result.attribute_selectors == []
  expect result.unparsed.map(part => part.reason) == [:invalid_selector]
}

test "a selector is reported just where a class would be renamed" {
  selector = each(
    "%",
    "p, i > %:hover",
    ":is(p, :not(%))",
    ":has(> %)",
    ":nth-child(2 of %)",
    "::slotted(%)",
    "::view-transition-old(%)",
    "::view-transition-old(x) %",
    ":is(::view-transition-old(x), %)",
    "% ..x",
  )

  place = each(
    `% {}`,
    `@media print { @layer x { % {} } }`,
    `p { top: 0; % { top: 0 } }`,
    `@scope (%) to (%) { % {} }`,
    `@supports selector(%) {}`,
    `@keyframes x { % {} }`,
    `@mixin x { % {} }`,
    `p { --x: % {}; grid-area: % }`,
    `..x { % {} }`,
    `p { % {}`,
  )

  // The two are equally long, so that their places can be compared.
  pattern = place.replace("%", selector)
  edits = merged(pattern.replace("%", ".a/*...*/"), "a>btn").edits
  found = merged(pattern.replace("%", "[class=a]"), "a>btn").attribute_selectors
  expect found.map(it => it.location.start) == edits.map(change => change.location.start - 1)
}

test "a selector is reported in a pseudo-class that isn't known, where a class is reported too" {
  expect reports(`:unheard-of([class~=a]) {}`) == ["[class~=a] a>btn"]
}

// The rest is a model, which tries attribute values one by one, as Selectors Level 4 matches them.
table Operator | written: Str {
  equal        | "="
  word         | "~="
  dashed       | "|="
  prefix       | "^="
  suffix       | "$="
  substring    | "*="
}

fn Operator.matches(self, wanted: Str, value: Str) -> Bool {
  match self {
    :equal => value == wanted
    :word => value.words().has(wanted)
    :dashed => value == wanted or value.starts_with("{wanted}-")
    :prefix => wanted != "" and value.starts_with(wanted)
    :suffix => wanted != "" and value.ends_with(wanted)
    :substring => wanted != "" and value.contains(wanted)
  }
}

// Every way to surround one class of an attribute value with at most `count` characters.
fn surroundings(characters: [Str], count: Size) -> List<(Text, Text)> {
  var found = List<(Text, Text)>()
  for text in texts_of(characters, count) {
    for at in 0..=text.size {
      if (at == 0 or text[at - 1] == ' ') and (at == text.size or text[at] == ' ') {
        found.push((text[..at], text[at..]))
      }
    }
  }

  found
}

test "a selector is reported just if some attribute value tells the two names apart" {
  operator = each(Operator.all)
  names = ["a", "b", "aa", "ab", "ba", "-", "-a", "a-", "a-b", "a--"]
  characters = ["a", "b", "-", " "]
  others = surroundings(characters, 3)
  for old_name in names {
    for new_name in names {
      values = others.map(((left, right)) => (left + old_name + right, left + new_name + right))
      selectors = texts_of(characters, 3).map(wanted => {
        is_changed = values.any(((before, after)) => {
          operator.matches(wanted, before) != operator.matches(wanted, after)
        })

        ("[class{operator.written}'{wanted}']", is_changed)
      })

      css = selectors.map(it => it.0).join(",") + `{}`
      expect reports(css, "{old_name}>{new_name}")
        == selectors.filter(it => it.1).map(it => "{it.0} {old_name}>{new_name}")
    }
  }
}

test "with the `i` flag, it's as if everything were in lower case" {
  operator = each(Operator.all)
  (old_name, new_name) = (each("a", "A", "Ab", "A-b"), each("a", "B", "aB"))
  for wanted in texts_of(["a", "A", "B", " "], 3) {
    selector = "[class{operator.written}'{wanted}'"
    pair = "{old_name}>{new_name}"
    is_changed = not reports(selector.lower_ascii() + `] {}`, pair.lower_ascii()).is_empty()
    expect reports(selector + `i] {}`, pair)
      == if is_changed { ["{selector}i] {pair}"] } else { [] }
  }
}
