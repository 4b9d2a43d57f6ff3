// Rules that a browser drops have to be copied untouched and located.

import classmerge { Rename, merge }

const buttons: List<Rename> = [Rename { old_name: "a", new_name: "btn" }]

// Whether all of `rule` is located, and the rules around it are still renamed.
fn is_located(rule: Str) -> Bool {
  merged = merge(`.a{}` + rule + `.a{}`, buttons)
  merged.css == `.btn{}` + rule + `.btn{}`
    and merged.unparsed.map(part => (part.location.start, part.location.end))
      == [(4, 4 + rule.size)]
}

test "an at-rule that doesn't have its form is located" {
  rule = each(
    `@layer base .a { .a { top: 1 } }`,
    `@layer .a;`,
    `@layer;`,
    `@font-face .a { top: 1 }`,
    `@import url(x.css) scope(.a);`,
    `@scope (> .a) { top: 1 }`,
    `@-x-layer base { .a { top: 1 } }`,
  )

  expect is_located(rule)
}
