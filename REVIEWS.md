# Reviews

## 2027-01-08, at 7315bfa
One small bug, on selectors that few people would write. In the inputs below, `a` and `b` become `btn`.

### What was tried
All of it went through the Rust tool or the crate.
- About 100 cases by hand: escapes, comments, strings and URLs that look like selectors, nesting, scopes, layers, shorthands, hacks, broken rules, and tables with chains and swaps.
- A million generated stylesheets, many with junk put in. None panicked, and merging the output again found no edit or conflict.
- 200,000 pairs of numbers and colors against exact fractions and channels, and 50,000 small stylesheets against a separate model of the cascade. No conflict, loser or gain was missed or made up.
- Five real stylesheets with every class renamed. Only class names changed.
- Inputs of up to 10 MB, and families of 5,000. The slowest took under 5 seconds.
- The tool with links, pipes, its own output, a missing folder and text that isn't UTF-8.

No browser was at hand, so what's said here of browsers is from memory.

### Bug
**Two different `:has()` selectors count as identical.**

```css
.x:has(> :is(* + .a)){top:0}.x:has(+ :is(* > .b)){top:1px}
```

- The right answer is no conflict, and two gains: `b` gains `top: 0` and `a` gains `top: 1px`. After the merge, the first selector asks for a child of `.x` and the second for its next sibling, so they aren't identical (SPEC.md, and rules 5 and 9 in NOTES.md). The tool gives that answer if each `*` is an `i`.
- It printed `conflict over top for .x:has(+ :is(* > .btn))`, and neither gain. With `top:0` in both rules, it printed nothing and exited with 0.
- The nested form gets the same false conflict: `* + .a{.x:has(> &){top:0}}* > .b{.x:has(+ &){top:1px}}`.

### For the owner to decide
In each of these the tool prints nothing and exits with 0, though a page may change. README.md and NOTES.md don't name the first two.
1. **A rule between two members.** In `.a{color:red}.x{color:green}.b{color:red}`, an element with `class="a x"` goes from green to red. The spec asks only about selectors that become identical, but a modifier class between two families of buttons is common, so this seems the likeliest to hurt.
2. **Counting members.** `li:nth-child(1 of .a),li:nth-child(1 of .b){top:0}` used to match the first of each, and now matches only the first of either.
3. **Fallbacks.** `.a{display:flex;display:-ms-flexbox}.b{display:block;display:-ms-flexbox}` turns `.a` from flex to block in today's browsers.
4. **A rule that a browser drops hides a conflict.** `.a{color:red}.b{color:blue}.a,.b,.x:hovr{color:green}` turns `.a` blue.
5. **Spellings that a browser tells apart,** which is the open question in NOTES.md. Examples are `.a{flex:0}.b{flex:0px}`, `.a{z-index:1}.b{z-index:1.0}`, and `.a{--gap:0}.b{--gap:0px}` where `--gap` is used in `calc()`.
6. **Logical and prefixed properties.** `.a{margin-inline:0;margin-left:1px}.b{margin-left:1px;margin-inline:0}` takes away `.a`'s left margin. `-webkit-transform` against `transform` is the same.
7. **Mixed members, and two families.** `.a + .a,.b + .b{top:0}` now matches a `.b` after an `.a`. With `t` and `u` merged too, `.t .a,.t .b,.u .a{top:0}` now matches `.u .b`.

Three others:

8. **A style rule inside `@keyframes` or `@font-face`,** as after a misplaced brace, keeps its old name and isn't located: `@keyframes k{from{top:0} .a{top:0}}`. A browser drops that rule too, but the old name comes back when someone mends the brace.
9. **`/dev/stdout` as the tool's output.** If that's redirected to a file, the file is replaced. So the report is lost, though the exit code is 1, and `>> bundle.css` erases what was there, as `cp` would. Through a pipe, the report comes out in front of the CSS.
10. **Memory for a sprite.** 300 merged classes that share one `background` with a 300 KB data URL, each with its own `background-position`, took 2.3 seconds and 980 MB. README.md names the cost, but the stylesheet is only 312 KB.

## 2027-01-08, at 4fef3d7
A second review of the same code, which looked where the first didn't. It found three bugs, all on uncommon input, and none in the rewritten text. Unless a table is given, `a` and `b` become `btn`.

### What was tried
- 94,000 winners and losers with generated selectors, against a separate model of specificity and of what they match in documents. They had nesting, sibling combinators, `:has()`, `:where()`, `:nth-child(… of …)`, scopes and `:scope`. Every pair that differed had `:scope` in it (bug 2).
- 150,000 generated stylesheets with no report, matched before and after the merge in documents that use one member. A rerun of the first 70,000 showed that each one that changed had `:nth-child(… of …)`, which is gap 2 above.
- 155,000 stylesheets, each written plainly and then with random escapes, case, comments and line ends, with names such as `-1`, `sm:w-1/2` and `😀`. Both ways gave the same edits and reports, with the right lines and columns.
- examples/buttons.css cut short at every character, and about 70 cases by hand.
- The crate from 500 threads at once, from 15,000 short-lived ones, and on small stacks. Answers didn't change, and memory didn't leak. A stack of 128 KB is enough, and one of 64 KB gives an error. `stet release` passes.
- Tables of thousands of families against long lists, mistyped tables, 20 runs of the tool on one output, and hard and broken links.

There was no browser this time either, so the model and what's said of CSS are from memory.

### Bugs
**1. A small stylesheet takes minutes if one list names thousands of families.** An icon set whose aliases are merged could have such a list.

```sh
python3 -c 'for i in range(4000): print(f"c{i} n{i//2}")' > table.txt
python3 -c 'print(",".join(f".c{i}" for i in range(4000)) + "{&:hover{top:0}}")' > in.css
merge-classes table.txt in.css out.css
```

- It should take seconds at most. The text is 26 KB, there's nothing to report, and the flat form, `.c0:hover,.c1:hover,…{top:0}`, takes 0.02 seconds.
- It took 66 seconds and 1 GB on an idle machine, and so did `:where(.c0,.c1,…){top:0}`. With 8,000 names, I stopped it after 5 minutes, at 4 GB.
- README.md says that a selector is gone through once for each member. That would allow four times as long for twice the names, but 1,000, 2,000 and 4,000 names took 0.9, 5.6 and 66 seconds.

**2. With `:scope` inside `@scope`, one conflict is missed and another is made up.**

```css
@scope(.a){:scope{.dark &{color:red}}}@scope(.b){.dark :scope{color:blue}}
```

- The right answer is one conflict, which `blue` wins by order, and no gain. NOTES.md says that a rule that's nested in one selector is identical to its flat form. The tool gives that answer if the first rule is written flat, or if each `:scope` is an `&`.
- It printed no conflict, and two gains. It prints the gains even if both colors are `red`, against rule 10.

```css
@scope(.a){:scope{color:red}}@scope(.b){& :scope{color:blue}}
```

- The right answer has no conflict, and `b` gains `color: red` (rules 5 and 9). The first selector matches the scope's root. The second asks for the root inside itself, so it matches nothing.
- It printed a conflict that `blue` wins, and no gain. With `red` in both, it printed nothing and exited with 0.

**3. If the output is a link to a file that doesn't exist yet, the link is lost.** That could happen in a first build, or after a clean.

```sh
echo 'a btn' > table.txt; echo '.a{top:0}' > in.css
mkdir public; ln -s public/site.css link.css
merge-classes table.txt in.css link.css
```

- It should keep the link and write public/site.css, as it does when that file exists, or else fail with 2.
- It replaced the link with a plain file, wrote nothing in public/, and exited with 0.

### For the owner to decide
In the first five, the tool prints nothing and exits with 0. README.md's limits name none of these seven.
1. **States or breakpoints in another order.** Here both families have the same rules. In `.a:hover{color:red}.a:active{color:gray}.b:active{color:gray}.b:hover{color:red}`, a clicked `.a` goes from gray to red. In `.a{color:red}@media print{.a{color:black}}@media print{.b{color:black}}.b{color:red}`, `.a` now prints in red. It's like gap 1 above, but needs no other class, so it seems the likeliest to hurt.
2. **A mistyped table.** The rows `a, btn`, `a: btn` and `ui\:a btn` match nothing, and `a btn;` writes `.btn\;`. Nothing says that a row was never used.
3. **Old names that aren't in a selector.** `.x{composes:a}` keeps its `a`, though `:global(.a)`, also from CSS Modules, is renamed. So do `.x{--v:red .a{top:0} .b{top:1px}}`, which has lost a semicolon, and `@media print .a{.c{top:0}}`, which has lost braces.
4. **A stray semicolon in `@media`.** In `@media print{.a{color:red}.b{color:blue};.a,.b{color:green}}`, the last rule counts, and hides the conflict. I believe that browsers drop it. At the top level, a rule after a stray semicolon is located.
5. **Another `@charset`.** With `@charset "iso-8859-1";` and the row `a knöpf`, the new name is written as UTF-8 with no escape. A browser that follows the `@charset` reads another name.

The last two are reports where nothing changes:

6. **An old override in a nested list.** `.a:hover{color:blue}.a,.b{&:hover{color:red}}` has a conflict, though `.a:hover` was red already. The flat form has none. NOTES.md's rule 5 asks for this one, but it also says that "overrides that were already there aren't reported".
7. **A second run in place.** With the same table, `.btn,.btn{top:0}` "is gained by a, b". So a build that merges in place exits with 1 from then on.
