# Notes

## Rules that must always hold
1. Only whole class names in selectors change, and only as my table says.
2. Every other byte of my stylesheet stays as it was.
3. No old class name stays behind in a selector, unless I'm told where.
4. A rule that can't be parsed is copied untouched, and I'm told where it is.
5. I hear of a conflict exactly when selectors that were different become identical, under the same conditions, and set a property differently.
6. The winner that I'm told of is the one that importance, and then order, picks.
7. If a row changes what a selector on the class attribute matches, I'm told where that selector is.
8. A declaration that's reported as unparsed never wins, loses or hides a conflict.
9. If a member's form of a winner's selector gets a property that it didn't set before, a gain or an exclusion tells me.
10. I'm never told that a member gains a declaration if its form already set all that it wins.
11. I'm not told of a conflict that's only over how a number, a zero length or a hex color is spelled, where a browser is known to read both spellings alike.
12. Evening out spellings never hides a conflict between values that a browser tells apart, within README.md's limit.
13. The tool never replaces a symbolic link with a plain file.
14. Selectors that match different elements never count as identical, with three exceptions:
    - Element names ignore case, though in SVG `foreignObject` isn't `foreignobject`.
    - An unknown pseudo-class's argument is compared by its tokens, so `:x(#abc)` is `:x(#ABC)`.
    - `.a { @scope { … } }` is `@scope (.a) { … }`, though a browser may root it at the stylesheet's own element.

## Other rules
Renaming:
- Names match by exact case, after escapes are read. A new name is escaped as it needs to be.
- All rows apply at once, so `a` to `b` and `b` to `c` doesn't turn `a` into `c`, and two names can be swapped.
- A table is refused if a name is empty, has whitespace or a NUL, or begins with a dot, or if a class gets two new names.
- Repeats aren't tidied: `.a, .b` becomes `.btn, .btn`.
- The selectors in `@scope (…) to (…)` are renamed. `[class~="a"]`, `@supports selector(.a)` and `::view-transition-old(.a)` aren't.
- The text has to be UTF-8. A byte order mark is kept, and takes no column. A line ends at LF, CR or CR LF.

Selectors on the class attribute:
- One is left as written. It's reported exactly when, for some row, there's an attribute value that it matches with the old name as one of the classes and not with the new name in its place, or the reverse.
- That covers all six operators, escapes, the `i` flag, `[*|class…]` and `[|class…]`, wherever a class would be renamed, and in an unknown pseudo-class too. It leaves out unparsed parts, and attributes in a named namespace.
- Each is reported once, with the first such row. Rows are judged one at a time, and the `i` flag ignores the case of ASCII letters alone.

Conflicts:
- They're found within one text. To compare several files, join them in the order in which the page loads them, without their byte order marks.
- Selectors are identical whatever their whitespace, comments, escapes and quotes, the case of their element, attribute and pseudo-class names, how an `:nth-child()` formula is written, and the order within a compound or a list of selectors. `.btn.btn` isn't `.btn`, since it's more specific. Other arguments are compared by their tokens, so `:dir(RTL)` isn't `:dir(rtl)`, and `:x(.5)` isn't `:x(0.5)`.
- `&` is `:is(…)` of the selectors around it, and `:is(…)` of one selector is that selector. So a rule that's nested in one selector is identical to its flat form, and `:is(.btn, .btn)` to `.btn`. Two in one compound, as in `&&`, aren't written out if each has over 64 simple selectors.
- A rule that's nested in a list isn't identical to its flat forms. `.btn, .link { &:hover {} }` is `:is(.btn, .link):hover`, so it isn't compared with `.btn:hover`.
- As in CSS, `&` never stands for a pseudo-element, so `.a::before { &:hover {} }` isn't compared with `.a::before:hover`.
- Directly in a scope, a selector is under the root unless it has `&` or `:scope` at any depth, and doesn't begin with a combinator. The same goes for the scope's limit, and for the root of a scope that's directly in it. `:scope` isn't `&`, since it's more specific.
- Conditions are compared by their tokens, in any order of nesting. `(min-width: 1px)` isn't `(width >= 1px)`, and `(min-width: 0)` isn't `(min-width: 0px)`. The case of names and strings matters only in `@container` and `@document`, and in names such as `--Wide`.
- A cascade layer is an enclosing condition, so rules in different layers aren't compared.
- A class that already had the new name competes like any other.
- Each old selector is represented by the declaration that it used to get, so overrides that were already there aren't reported. Fallbacks aren't compared: the last valid declaration counts, even if a browser wouldn't know its value.
- A conflict between shorthands is reported once, however many longhands it's over. Losers that share a declaration are in the order of their selectors.
- Values are compared by their tokens, ignoring the case of units, functions and hex colors. `red`, `RED` and `#f00` count as different, and so do `1in` and `96px`.
- These are the same anywhere in a value, even a custom property's, but not inside a string or a URL:
  - Equal numbers with the same unit, such as `.9`, `+0.9` and `0.90`, or `100` and `1e2`. Nothing is rounded, however long the number or its exponent is, and `-0` is `0`. The one exception is `1.0` against `1`, below.
  - Zeros in any units of length, including those of fonts, viewports and containers. Other zeros keep their units, such as `0%`, `0s`, `0deg` and `0fr`.
  - A short hex color and its long form, and either of them with an alpha of `f` or `ff`.
- A plain zero is a zero length only where CSS is known to read it as one. README.md lists those places. Where CSS takes a number too, as in `line-height`, it reads a number.
- A plain number with a point or an exponent isn't the integer that it equals where CSS is known to want an integer, or at any depth in a custom property or a `var()` fallback. There `1.0` is still `1e0`, and `1` is `+01`. In an unknown property, `1` and `1.0` are the same. A math function wants no integer, so `z-index: calc(1.0)` is `z-index: calc(1)`.
- The id in `element(#add)` is a selector, so it isn't `element(#aadddd)` or `element(#ADD)`.
- An old selector whose property, value and importance are the winner's isn't a loser, and a conflict with no loser isn't reported. Reports quote values as they were written.
- `red` is set differently from `red !important`.
- `all` and the shorthands in src/shorthands.stet compete with the properties that they set. Their values aren't taken apart, so `margin: 0` is reported against `margin-top: 0`.
- An older name, such as `word-wrap` or `grid-gap`, is the same property as the standard one.
- Prefixed and logical properties don't compete with the plain and physical ones.

Families:
- A family is the old names that the table gives one new name. The new name is a member too, if it's no row's old name and is a class in a parsed selector. A family of one has no gains or exclusions.

Gains:
- Each selector is taken as it is after the merge, with its conditions, even if only one rule has it. The winner of each property there is picked as for conflicts.
- Each family counts that the winner's selector names, itself or in the rules and scopes around it. A member's form is all of that with every class of the family written as that member. Other families stay as written.
- The member gains the declaration unless an old selector that became this one set that property, to any value, and is identical to the member's form.
- For that comparison, the old selector's alternatives that need another member of the family are set aside, in any list. So `.a, .b { &:hover { top: 0 } }` gives neither a gain.
- Only the member's own family is set aside. In `.t, .u { .a { top: 0 } } .t .b { top: 1 }`, `a` gains `top`, because `:is(.t, .u) .a` isn't identical to `.t .a`.
- A shorthand, or `all`, is gained if it wins anything that the member didn't set.
- Unparsed rules and declarations neither spread nor count as set.
- There's one gain for each declaration and merged selector, in the order of the declarations and then of the selectors. Its members are sorted by their bytes.
- If several of a rule's selectors become identical, the first is the winner's selector, and only its forms are tried. The others still count as having set the property.

Exclusions:
- One is a member's name at any depth inside `:not()` or a scope's limit, or an `&` inside `:not()` that stands for a selector with a member in it. They're in the order of the text, and leave out unparsed parts.
- An `&` that's a scope's root is no exclusion, since it stands for one element and not for a selector. So `@scope (.a) { i:not(&) { top: 0 } }` gives gains instead.
- A selector that has an exclusion, itself or in the rules and scopes around it, gives that family no gains. The other selectors in its list, and the other families, still get theirs.

The build tool:
- It prints a line for each gain, and then for each exclusion, after its other lines. A line break in what a gain quotes is printed as a space.
- It creates no folders. If its output is a link into a missing folder, or a loop of links, it exits with 2 and changes nothing.

What can't be parsed:
- One invalid selector leaves its whole rule untouched, with the rules inside it, even if it's in a forgiving list such as `:is(…)`. So does a dot in the argument of an unknown pseudo-class.
- An unknown at-rule, such as `@mixin`, is untouched and located. So is a rule that's still open where the text ends.
- So is a bad `@layer` or `@scope`, and an at-rule such as `@import` or `@font-face` that has a dot before its block or semicolon, where a class may be hiding. That includes `@import … scope(.a)`, but not a dot in `layer(…)` or `supports(…)`.
- A rule that's well formed is parsed, even if a browser wouldn't know it. So `.a:hovr`, `.a::before .b` and `@import 5;` aren't located, and the first two are renamed and can win a conflict.
- One bad declaration, such as `*zoom: 1`, doesn't make its rule unparsable. The rule is renamed, and just the declaration is located.
- A declaration is invalid if its value, without any `!important`, ends in `\9`, `\0` or `\0/` outside a string, unless its property is custom. `\\9`, `\09` and `\0 /` don't count.
- Declarations in an at-rule that has no selectors, such as `@font-face` or `@keyframes`, aren't looked at, so a hack there isn't located.
- An unparsed rule takes no part in conflicts.
