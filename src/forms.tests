import /tests/helpers { nested, row, rows_of, two_families }
import ./renames { Rename }

// Returns the profile of the first selector of each rule that has a declaration.
fn profiles(preludes: [Str]) -> List<Profile> {
  profiles_in(preludes.map(it => nested(it)).join(""), rows_of(two_families))
}

fn profiles_in(css: Str, rows: [Rename]) -> List<Profile> {
  (tokens, renames) = (Tokens(css), Table(rows))
  sheet = stylesheet.parse(tokens)
  families = Families(rows, tokens, sheet.classes)
  excluders = exclusions.find(tokens, sheet.rules, families)
  var profiler = Profiler(tokens, sheet.rules, renames, families, excluders)
  var found = List<Profile>()
  for rule in sheet.rules {
    if rule.subject is some(subject) and not rule.declarations.is_empty() {
      found.push(profiler.profile(subject, sheet.rules[subject].selector_runs()[0]))
    }
  }

  found
}

// The members whose form of `winner` is identical to `other`, once the rest are set aside.
fn covered(winner: Str, other: Str) -> Text {
  found = profiles([winner, other])
  identical = found[1].covers.filter(cover => found[0].forms.any(it => it.form == cover.form))
  identical.map(cover => cover.member).sorted().join("")
}

test covered {
  ".x .a + .a", ".x .b + .b"                       => "b"
  ".x .a + .a", ".x .a + .b"                       => ""
  ".a i", ":is(.a i, .b i)"                        => "ab"
  ".a.b", ".a.b"                                   => ""
  ".a.b", ".c => &&"                               => "c"
  ".t .a", ".t .a"                                 => "at"
  ".t .a", ".t => .b"                              => "b"
  ".t .a", ".u .b"                                 => ""
  ".a:hover", ".a, .b => &:hover"                  => "ab"
  ".a i", ".a, .b => @media x => & => i"           => "ab"
  ".a", ":is(:is(.a, .b), :is(.c))"                => "abc"
  ".a", ".b => :is(&, .c)"                         => "bc"
  ".a .a", ".a, .b => .b, .c"                      => "b"
  ":is(.a, .x)", ":is(.b, .c, .x)"                 => "bc"
  ":is(.a, .b i)", ":is(.a, .b i)"                 => ""
  ":where(.a)", ":where(.a, .b)"                   => "ab"
  ":has(> .a)", ":has(> .b, > .c)"                 => "bc"
  ":nth-child(2 of .a)", ":nth-child(2 of .b, .c)" => "bc"
  ".a", ".b::before, .c => &"                      => "c"
  ".t, .u => .a", ".u, .t => .b"                   => "b"
  "@scope (.a)", "@scope (.b, .c)"                 => "bc"
  "@scope (.a) => .a", "@scope (.b, .c) => .c"     => "c"
  ".a => @scope => i", ".b, .c => @scope => i"     => "bc"
  "p => .a => i", "p => .b, .c => i"               => "bc"
}

fn families_with_forms(preludes: Str) -> Text {
  profiles([preludes])[0].forms.map(it => it.family).sorted().join(" ")
}

test families_with_forms {
  "p, .a"                             => ""
  ".a.b"                              => "btn"
  "p, .a => @scope (.t) => i"         => "bar btn"
  ".a:not(.t)"                        => "btn"
  ".a, :not(.b)"                      => "btn"
  ".a, :not(.b) => .t"                => "bar"
  ".a => .t:not(&)"                   => "bar"
  ".a.t => :not(&) => i"              => ""
  ".a => @scope (p) => .t => :not(&)" => "btn"
  "@scope (.t) to (.a) => .b"         => "bar"
}

// Terms are numbered in turn and never freed, so the highest Id says how many had to be made. `%`
// stands for `count` classes, which are merged in families of `size`.
fn terms_made(pattern: Str, separator: Str, size: Size, count: Size) -> Int {
  rows = List.filled_by(count, at => row("c{at}", "n{at / size}"))
  css = pattern.replace("%", rows.map(it => ".{it.old_name}").join(separator))
  forms = profiles_in(css, rows).flat_map(profile => {
    profile.forms.map(it => it.form) + profile.covers.map(it => it.form)
  })

  ids = forms.flat_map(form => [form.selector, form.context.scope])
  ids.max() else panic("it names a member")
}

// If each member made terms for all the others, four times the names would make 16 times as many.
test "each member of a long list or compound adds only a few terms, wherever that is" {
  pattern = each(
    `%{&:hover{top:0}}`,
    `p{%{@media x{i{top:0}}}}`,
    `:is(%){top:0}`,
    `:where(%) i{top:0}`,
    `:has(:nth-child(2 of %)){top:0}`,
    `:not(%){top:0}`,
    `@scope (%){top:0}`,
    `@scope (p) to (%){i{top:0}}`,
  )

  (separator, size) = (each(",", ":hover,", ""), each(2, 5))
  (few, many) =
    (terms_made(pattern, separator, size, 30), terms_made(pattern, separator, size, 120))
  expect many < 8 * few
}
