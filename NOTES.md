# Notes

## Rules that must always hold
1. Only whole class names in selectors change, and only as my table says. Every other byte of my stylesheet stays as it was.
2. No old class name stays behind in a selector, unless I'm told where.
3. A rule or a declaration that can't be parsed is copied untouched, and I'm told where it is. It never wins, loses or hides a conflict, and it neither spreads nor counts as set.
4. I hear of a conflict exactly when selectors that were different become identical, under the same conditions, and set a property differently. Two spellings of a number, a zero length or a hex color are the same where a browser is known to read them alike. Within README.md's limits, they're never the same where a browser tells them apart.
5. Selectors that match different elements never count as identical, with three exceptions:
   - Element names ignore case, though in SVG `foreignObject` isn't `foreignobject`.
   - An unknown pseudo-class's argument is compared by its tokens, so `:x(#abc)` is `:x(#ABC)`.
   - `.a { @scope { … } }` is `@scope (.a) { … }`, though a browser may root it at the stylesheet's own element.
6. The winner that I'm told of is the one that importance, and then order, picks.
7. If a row changes what a selector on the class attribute matches, I'm told where that selector is.
8. If a member's form of a winner's selector gets a property that it didn't set before, a gain or an exclusion tells me. I'm never told that a member gains a declaration if its form already set all that it wins.
9. The tool never replaces a symbolic link with a plain file.

## Other rules
Renaming:
- Names match by exact case, after escapes are read. A new name is escaped as it needs to be.
- All rows apply at once, so `a` to `b` and `b` to `c` doesn't turn `a` into `c`, and two names can be swapped.
- Repeats aren't tidied: `.a, .b` becomes `.btn, .btn`.
- The selectors in `@scope (…) to (…)` are renamed. `@supports selector(.a)` and `::view-transition-old(.a)` aren't.
- A byte order mark is kept, and takes no column. A line ends at LF, CR or CR LF.

What can't be parsed:
- One invalid selector leaves its whole rule unparsed, with the rules inside it, even if it's in a forgiving list such as `:is(…)`. So does a dot in the argument of an unknown pseudo-class.
- An unknown at-rule, such as `@mixin`, is unparsed. So is a rule that's still open where the text ends.
- So is a bad `@layer` or `@scope`, and an at-rule such as `@import` or `@font-face` that has a dot before its block or semicolon, where a class may be hiding. That includes `@import … scope(.a)`, but not a dot in `layer(…)` or `supports(…)`.
- Any other rule that's well formed is parsed, even one such as `.a::before .b` or `@import 5;`.
- One bad declaration, such as `*zoom: 1`, doesn't make its rule unparsable. The rule is renamed, and just the declaration is located.
- A hack for old browsers is looked for at the end of a value, before any `!important` and outside a string. `\\9`, `\09` and `\0 /` aren't hacks.
- Declarations in an at-rule that has no selectors, such as `@font-face` or `@keyframes`, aren't looked at, so a hack there isn't located.

Which selectors are identical:
- Selectors are identical whatever their whitespace, comments, escapes and quotes, the case of their element, attribute and pseudo-class names, how an `:nth-child()` formula is written, and the order within a compound or a list of selectors. `.btn.btn` isn't `.btn`, since it's more specific. Other arguments are compared by their tokens, so `:dir(RTL)` isn't `:dir(rtl)`.
- `&` is `:is(…)` of the selectors around it, and `:is(…)` of one selector is that selector. So a rule that's nested in one selector is identical to its flat form, and `:is(.btn, .btn)` to `.btn`. But `.btn, .link { &:hover {} }` is `:is(.btn, .link):hover`, so it isn't compared with `.btn:hover`. Two in one compound, as in `&&`, aren't written out if each has over 64 simple selectors.
- As in CSS, `&` never stands for a pseudo-element, so `.a::before { &:hover {} }` isn't compared with `.a::before:hover`.
- Directly in a scope, a selector is under the root unless it has `&` or `:scope` at any depth, and doesn't begin with a combinator. The same goes for the scope's limit, and for the root of a scope that's directly in it. `:scope` isn't `&`, since it's more specific.
- Conditions are compared by their tokens, in any order of nesting, so `(min-width: 1px)` isn't `(width >= 1px)`. The case of names and strings matters only in `@container` and `@document`, and in names such as `--Wide`.
- A cascade layer is an enclosing condition, so rules in different layers aren't compared.

Which values are the same:
- Values are compared by their tokens, ignoring the case of units, functions and hex colors, but not of names, so `red` isn't `RED`. Spellings are evened out only in declarations' values, and not inside a string or a URL.
- A number is never rounded, however long it or its exponent is. `100` is `1e2`, `+0.9` is `.9`, and `-0` is `0`.
- Zeros in any units of length are the same everywhere, including those of fonts, viewports and containers. Other zeros keep their units, such as `0%`, `0s`, `0deg` and `0fr`. Where CSS takes a number as well as a length, as in `line-height`, a plain zero is a number.
- Where `1.0` differs from `1`, so does any plain number with a point or an exponent from the integer that it equals. There `1.0` is still `1e0`, and `1` is `+01`.
- The id in `element(#add)` is a selector, so it isn't `element(#aadddd)` or `element(#ADD)`.

Conflicts:
- They're found within one text. To compare several files, join them in the order in which the page loads them, without their byte order marks.
- A class that already had the new name competes like any other.
- Each old selector is represented by the declaration that it used to get, so overrides that were already there aren't reported. Of fallbacks, only the last valid one counts. An old selector loses if its declaration has another property, value or importance than the winner, so `red` loses to `red !important`. Losers that share a declaration are in the order of their selectors.
- `all` and the shorthands in src/shorthands.stet compete with the properties that they set. Their values aren't taken apart, so `margin: 0` is reported against `margin-top: 0`. A conflict between shorthands is reported once, however many longhands it's over.
- An older name, such as `word-wrap` or `grid-gap`, is the same property as the standard one.

Selectors on the class attribute:
- A row changes what one matches exactly if there's an attribute value that it matches with the old name as one of the classes and not with the new name in its place, or the reverse. Rows are judged one at a time, and each selector is reported once.
- That covers all six operators, escapes, `[*|class…]`, `[|class…]` and the `i` flag, which ignores the case of ASCII letters alone. It applies wherever a class would be renamed, and in an unknown pseudo-class too. It leaves out unparsed parts, and attributes in a named namespace.

Families:
- The new name is a member too, if it's no row's old name and is a class in a parsed selector. A family of one has no gains or exclusions.

Gains:
- Each selector is taken as it is after the merge, with its conditions, even if only one rule has it. The winner of each property there is picked as for conflicts. If several of a rule's selectors become identical, the first is the winner's selector, and the others only count as having set the property.
- Each family counts that the winner's selector names, itself or in the rules and scopes around it. A member's form is all of that with every class of the family written as that member. Other families stay as written.
- The member gains the declaration unless an old selector that became this one set that property, to any value, and is identical to the member's form. A shorthand, or `all`, is gained if it wins anything that the member didn't set.
- For that comparison, the old selector's alternatives that need another member of the family are set aside, in any list. So `.a, .b { &:hover { top: 0 } }` gives neither a gain. Other families aren't set aside, so in `.t, .u { .a { top: 0 } } .t .b { top: 1 }`, `a` gains `top`.
- There's one gain for each declaration and merged selector, in the order of the declarations and then of the selectors. Its members are sorted by their bytes.

Exclusions:
- They count at any depth inside `:not()` or a scope's limit. They're in the order of the text, and leave out unparsed parts.
- An `&` that's a scope's root is no exclusion, since it stands for one element and not for a selector. So `@scope (.a) { i:not(&) { top: 0 } }` gives gains instead.
- A selector that has an exclusion, itself or in the rules and scopes around it, gives that family no gains. The other selectors in its list, and the other families, still get theirs.

The tool:
- It prints a line for each gain, and then for each exclusion, after its other lines. A line break in what a gain quotes is printed as a space.
- It creates no folders. If its output is a link into a missing folder, or a loop of links, it exits with 2 and changes nothing.
