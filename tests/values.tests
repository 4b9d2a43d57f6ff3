// One value that's spelled two ways is no conflict.

import classmerge { Merged, Rename, merge }

fn merged(css: Str) -> Merged {
  merge(css, ["a", "b"].map(old_name => Rename { old_name, new_name: "btn" }))
}

fn against(first: Str, second: Str) -> Merged { merged(".a\{{first}}.b\{{second}}") }

test "two spellings of one value don't conflict" {
  (first, second) = each(
    ("width:1e2px", "width:100.0px"),
    ("color:rgba(0,0,0,.5)", "color:rgba(0,0,0,0.50)"),
    ("--x:.5!important", "--x:0.5!important"),
  )

  expect against(first, second).conflicts == []
}

test "different values conflict, and are quoted as they were written" {
  (property, first, second) = each(
    ("width", "10px", "1px"),
    ("width", ".1px", "0.10000000000000000001px"),
    ("content", `".5"`, `"0.5"`),
  )

  conflicts = against("{property}:{first}", "{property}:{second}").conflicts
  expect conflicts.map(it => (it.winner.value, it.losers.map(loser => loser.contender.value)))
    == [(second, [first])]
}

test "selectors and conditions keep their own spellings" {
  css = each(
    `@media (min-width:.5em){.a{top:1px}}@media (min-width:0.5em){.b{top:2px}}`,
    `@container (width>.5em){.a{top:1px}}@container (width>0.5em){.b{top:2px}}`,
    `.a:x(1){top:1px}.b:x(1.0){top:2px}`,
  )

  expect merged(css).conflicts == []
  expect merged(css).gains.size == 2
}
