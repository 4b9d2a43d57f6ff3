import /tests/helpers { nested, rows_of }
import ./tokens { Tokens }

// Says what elements each rule is for, once `.b` is renamed to `.a`.
fn targets(rules: [Text]) -> List<(Context, List<Id>)> {
  css = rules.map(rule => nested(rule)).join("")
  sheet = stylesheet.parse(Tokens(css))
  identities = identify(sheet.rules, Table(rows_of("b>a")))
  var found = List<(Context, List<Id>)>()
  for at, rule in sheet.rules {
    if rule.subject is some(subject) and not rule.declarations.is_empty() {
      found.push((identities[at].context, identities[subject].selectors))
    }
  }

  found
}

fn are_identical(first: Str, second: Str) -> Bool {
  found = targets([first, second])
  found[0] == found[1]
}

test "how a selector is spelled doesn't matter" {
  (first, second) = each(
    (".a", `.\62`),
    ("P>.a  i", "p /**/ > .b\ni"),
    (".a.x:hover", "*:HOVER.x.b"),
    (".a[type=x]", `.b[ TYPE = "x" ]`),
    (".a:before", ".b::before"),
    (".a:AFTER", ".b::after"),
    (".a:first-line", ".b::first-line"),
    (".a:first-letter", ".b::first-letter"),
    (".a:nth-child(EVEN)", ".b:nth-child(2n)"),
    (":not(.x, .a)", ":not(.a, .b, .x)"),
    (":nth-child(odd of .a)", ":nth-child(2N + 1 of .b)"),
  )

  expect are_identical(first, second)
}

test "selectors that differ in meaning or specificity are different" {
  list = [
    ".a",
    ".A",
    "a",
    "#a",
    ".a.b",
    ".a .x",
    ".x .a",
    ".a.x",
    `.a\.x`,
    ".a>.x",
    ".a+.x",
    ".a~.x",
    ":is(.a, .x)",
    ":is(.a::after)",
    ".a::after",
    ":has(.x .a)",
    ":has(:is(.x .a))",
    ":has(* > .a)",
    ":where(.a)",
    ":has(.a)",
    ":has(>.a)",
    "[a]",
    "[a=x]",
    "[a=X]",
    "[a=x i]",
    "[a~=x]",
    ":hover::after",
    "::after:hover",
    ":x",
    "::x",
    ":x(y)",
    `:x\(y\)`,
    ":nth-child(2)",
    ":nth-child(3)",
    "[a|=x]",
    "*",
    `\*`,
    "svg|a",
    ":nth-child(2 of .a)",
  ]

  for at, first in list {
    for second in list[..at] { expect not are_identical(first, second) }
  }
}

test "a nested selector is identical to its flat form" {
  (first, second) = each(
    (".a => &:hover", ".b:hover"),
    (".a => i", ".b i"),
    (".a => > i => &::after", ".b > i::after"),
    (".x .a => .y&", ".x .b.y"),
    (".a => .x &", ".x .b"),
    (".a => + &", ".b + .b"),
    (".a => :not(&)", ":not(.b)"),
    (".y .a => .x &", ".x :is(.y .b)"),
    (".a, .b => &:hover", ".a:hover"),
    (".a, #x => i", ":is(#x, .b) i"),
    (".a", ":is(.b)"),
    (".x .a => &:is(.y > i)", ".y > i:is(.x .b)"),
    (".a => @media print", "@media print => .b"),
    (".a => @media print => i", "@media print => .b i"),
  )

  expect are_identical(first, second)
}

test are_identical {
  ".y .a => .x &", ".x .y .a"                                => false
  ".a => &&", ".b:is(.b)"                                    => true
  ".y .a => :not(&)", ":not(:is(.y .b))"                     => true
  ".y .a => :has(&)", ":has(.y .b)"                          => false
  "@scope (p) to (> .a) => i", "@scope (p) to (& > .b) => i" => true
  ".x => @scope (.a) => i", "@scope (.x .b) => i"            => true
  "@scope => .a", "@scope => .b"                             => true
  "@scope => .a", "@scope (*) => .b"                         => false
  ".a => @scope", ".b => @scope"                             => true
  ".a => @scope", ".x => @scope"                             => false
  ".a, #x => i", ".a i"                                      => false
  "@media (min-width:1px) => .a", "@MEDIA (MIN-WIDTH: 1px) => .b" => true
  "@media x => @supports y => .a", "@supports y => @media x => @media x => .b" => true
  "@media x => .a", ".b"                                     => false
  "@media x => .a", "@media y => .b"                         => false
  "@media x => .a", "@supports x => .b"                      => false
  "@media x => @media y => .a", "@media y => .b"             => false
  "@container X => .a", "@container x => .b"                 => false
  "@document url(X) => .a", "@document url(x) => .b"         => false
  "@document url(x) => .a", "@document URL(x) => .b"         => true
  "@layer x => @layer y => .a", "@layer x.y => .b"           => true
  "@layer x.y => .a", "@layer y.x => .b"                     => false
  "@layer => .a", "@layer => .b"                             => false
  "@scope (.a) => i", "@scope (.b) => & i"                   => true
  "@scope (.a)", "@scope (.b)"                               => true
  "@scope (.a) => i", "@scope (.x) => i"                     => false
  "@scope (.a) => i", "@scope (.b) to (.x) => i"             => false
  ".x => @scope (.a) => i", ".y => @scope (.b) => i"         => false
}

test "two selectors for one element are joined, unless both have over 64 parts" {
  for count in [64, 65] {
    compound = ".a".repeat(count)
    expect are_identical("{compound} => &&", compound + compound) == (count == 64)
    expect are_identical("{compound} => {compound}&", compound + compound)
  }
}

test "positions are identical just if their formulas have the same numbers" {
  // Each row has the ways to write one formula.
  rows = [
    "odd,ODD,2n+1,+2N + 01,2n/**/+1",
    "even,2n,2n+0,02n - 0",
    `2n-1,2n -1,2n- 1,2n - 1,2\6e-1`,
    "n,+n,+/**/n,1n,n-0",
    "-n,-1n,-n+0",
    "-n-1,-n- 1,-1n - 1",
    "1,+1,01,0n+1,-0n+1",
    "-1,0n-1",
    "10,010",
    "0,-0,0n",
    "99999999999999999999",
  ]

  for at, row in rows {
    for other_at, other_row in rows {
      for first in row.split(',') {
        for second in other_row.split(',') {
          expect are_identical(":nth-child({first})", ":nth-child({second})") == (at == other_at)
        }
      }
    }
  }
}

test "lists of selectors are identical just if the same pseudo-class has the same selectors" {
  plain = ":is :where :not :has :matches :any :-webkit-any :current :past :future :host"
  rarer = ":host-context :global :local :deep ::v-deep ::slotted ::cue ::cue-region"
  openings = "{plain} {rarer}".words().map(name => "{name}(")
    + [":nth-child(2 of ", ":nth-child(3 of ", ":nth-last-child(2 of "]

  // Each pair is two ways to write one list.
  lists = [(".a", ".b, .a"), (".a, .x", ".x, .b"), (".a, .y", ".y, .b, .y"), (".x .a", ".x .b")]
  pairs = openings.flat_map(opening => {
    lists.map(((one, other)) => ("p{opening}{one})", "p{opening}{other})"))
  })

  for at, (first, _) in pairs {
    for other_at, (_, second) in pairs {
      expect (first, second, are_identical(first, second)) == (first, second, at == other_at)
    }

    // Only `:is()` of one selector can be written without its parentheses.
    expect (first, are_identical(first, "p.b")) == (first, first == "p:is(.a)")
  }
}

// Ways to put a selector, `%`, inside a larger one.
const holders = [
  ":not(%)",
  ":is(.x, %)",
  ":where(%, .x)",
  ":has(> %)",
  ":nth-child(2 of % i)",
  ":not(.x):is(p %)",
  ":not(%):not(.x) i",
  ":not(.x) > %",
]

// Every selector that has a `%` in at most `depth` holders.
fn patterns(depth: Size) -> List<Text> {
  var found: List<Text> = ["%"]
  for _ in 0..depth {
    found = ["%"] + found.flat_map(inner => holders.map(holder => holder.replace("%", inner)))
  }

  found
}

test "a nested selector is under its parent just if it has no `&`, however deep that is" {
  parent = each(".a", ".a, #y")
  between = each("", "@media x =>", "@layer x =>", "@layer =>")
  for pattern in patterns(3) {
    (with_parent, without) = (pattern.replace("%", "&"), pattern.replace("%", ".z"))
    flat = pattern.replace("%", ":is({parent})")
    found = targets([
      "{parent} => {between} {with_parent}, {without}, + {with_parent}",
      "{flat}, :is({parent}) {without}, :is({parent}) + {flat}",
    ])

    expect (pattern, found[0].1) == (pattern, found[1].1)
  }
}

// Each pair is two ways to write one thing. In a root, `%` stands for the rule around the scope.
const roots = [
  (".a", "% .b"),
  ("> .a", "% > .b"),
  ("&.a", "%.b"),
  (".a, :not(&)", ":not(%), % .b, % .a"),
  (".a, .x", "% .x, % .b"),
]

const limits = [
  ("", ""),
  ("to (.x)", "to (& .x)"),
  ("to (> .x)", "to (& > .x)"),
  ("to (.p .x)", "to (& .p .x)"),
  ("to (:not(&))", "to (:not(&, &))"),
  ("to (.x, .a)", "to (.b, .x, .a)"),
]

const contents = [("", "=> &"), ("=> i", "=> & i"), ("=> .p", "=> & .p"), ("=> i &", "=> i :is(&)")]

test "only a scope's root depends on the rule around it, and every part of a scope counts" {
  (outer, parent, meaning) = each(
    ("", ".p", ".p"),
    ("", ".p, #q", ":is(.p, #q)"),
    ("", ".p => .q", ".p .q"),
    ("@media x =>", ".p => @media x", ".p"),
    ("@scope (o) to (.y) =>", ".p", "& .p"),
  )

  var inside = List<Text>(), flat = List<Text>()
  for root in roots {
    for limit in limits {
      for content in contents {
        inside.push("{outer} {parent} => @scope ({root.0}) {limit.0} {content.0}")
        flat_root = root.1.replace("%", meaning)
        flat.push("{outer} @scope ({flat_root}) {limit.1} {content.1}")
      }
    }
  }

  found = targets(inside + flat)
  for at, first in inside {
    for other_at, second in flat {
      is_identical = found[at] == found[inside.size + other_at]
      expect (first, second, is_identical) == (first, second, at == other_at)
    }
  }
}
