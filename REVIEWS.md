# Reviews

## 2027-01-08, at 7315bfa
One small bug, on selectors that few people would write. In the inputs below, `a` and `b` become `btn`.

### What was tried
All of it went through the Rust tool or the crate.
- About 100 cases by hand: escapes, comments, strings and URLs that look like selectors, nesting, scopes, layers, shorthands, hacks, broken rules, and tables with chains and swaps.
- A million generated stylesheets, many with junk put in. None panicked, and merging the output again found no edit or conflict.
- 200,000 pairs of numbers and colors against exact fractions and channels, and 50,000 small stylesheets against a separate model of the cascade. No conflict, loser or gain was missed or made up.
- Five real stylesheets with every class renamed. Only class names changed.
- Inputs of up to 10 MB, and families of 5,000. The slowest took under 5 seconds.
- The tool with links, pipes, its own output, a missing folder and text that isn't UTF-8.

No browser was at hand, so what's said here of browsers is from memory.

### Bug
**Two different `:has()` selectors count as identical.**

```css
.x:has(> :is(* + .a)){top:0}.x:has(+ :is(* > .b)){top:1px}
```

- The right answer is no conflict, and two gains: `b` gains `top: 0` and `a` gains `top: 1px`. After the merge, the first selector asks for a child of `.x` and the second for its next sibling, so they aren't identical (SPEC.md, and rules 5 and 9 in NOTES.md). The tool gives that answer if each `*` is an `i`.
- It printed `conflict over top for .x:has(+ :is(* > .btn))`, and neither gain. With `top:0` in both rules, it printed nothing and exited with 0.
- The nested form gets the same false conflict: `* + .a{.x:has(> &){top:0}}* > .b{.x:has(+ &){top:1px}}`.

### For the owner to decide
In each of these the tool prints nothing and exits with 0, though a page may change. README.md and NOTES.md don't name the first two.
1. **A rule between two members.** In `.a{color:red}.x{color:green}.b{color:red}`, an element with `class="a x"` goes from green to red. The spec asks only about selectors that become identical, but a modifier class between two families of buttons is common, so this seems the likeliest to hurt.
2. **Counting members.** `li:nth-child(1 of .a),li:nth-child(1 of .b){top:0}` used to match the first of each, and now matches only the first of either.
3. **Fallbacks.** `.a{display:flex;display:-ms-flexbox}.b{display:block;display:-ms-flexbox}` turns `.a` from flex to block in today's browsers.
4. **A rule that a browser drops hides a conflict.** `.a{color:red}.b{color:blue}.a,.b,.x:hovr{color:green}` turns `.a` blue.
5. **Spellings that a browser tells apart,** which is the open question in NOTES.md. Examples are `.a{flex:0}.b{flex:0px}`, `.a{z-index:1}.b{z-index:1.0}`, and `.a{--gap:0}.b{--gap:0px}` where `--gap` is used in `calc()`.
6. **Logical and prefixed properties.** `.a{margin-inline:0;margin-left:1px}.b{margin-left:1px;margin-inline:0}` takes away `.a`'s left margin. `-webkit-transform` against `transform` is the same.
7. **Mixed members, and two families.** `.a + .a,.b + .b{top:0}` now matches a `.b` after an `.a`. With `t` and `u` merged too, `.t .a,.t .b,.u .a{top:0}` now matches `.u .b`.

Three others:

8. **A style rule inside `@keyframes` or `@font-face`,** as after a misplaced brace, keeps its old name and isn't located: `@keyframes k{from{top:0} .a{top:0}}`. A browser drops that rule too, but the old name comes back when someone mends the brace.
9. **`/dev/stdout` as the tool's output.** If that's redirected to a file, the file is replaced. So the report is lost, though the exit code is 1, and `>> bundle.css` erases what was there, as `cp` would. Through a pipe, the report comes out in front of the CSS.
10. **Memory for a sprite.** 300 merged classes that share one `background` with a 300 KB data URL, each with its own `background-position`, took 2.3 seconds and 980 MB. README.md names the cost, but the stylesheet is only 312 KB.
