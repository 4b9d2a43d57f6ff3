// Puts each pair of spellings in each kind of slot, and works out from CSS's grammar what a
// browser reads there. They have to conflict just if it reads them differently. This shares nothing
// with the library.

import ./helpers { against, merged }

// `amount` is in halves. CSS calls a number an integer only if it has no point and no exponent.
table Number   | written: Str | amount: Int | unit: Str | is_integer: Bool {
  zero         | "0"          | 0           | ""        | true
  signed_zero  | "-00"        | 0           | ""        | true
  point_zero   | "0.0"        | 0           | ""        | false
  raised_zero  | "0E1"        | 0           | ""        | false
  zero_px      | "0px"        | 0           | "px"      | true
  zero_em      | ".0EM"       | 0           | "em"      | false
  zero_percent | "0%"         | 0           | "%"       | true
  half         | ".5"         | 1           | ""        | false
  one          | "1"          | 2           | ""        | true
  signed_one   | "+01"        | 2           | ""        | true
  point_one    | "1.0"        | 2           | ""        | false
  raised_one   | "10e-1"      | 2           | ""        | false
  one_px       | "1px"        | 2           | "px"      | true
  point_one_px | "1.0px"      | 2           | "px"      | false
}

// What CSS wants in a slot. `anything` is for a value that may end up in any of the others.
type Wanted = length | integer | anything | other

fn Number.as_read(self, wanted: Wanted) -> (Int, Text, Bool) {
  is_length = @unit is "px" | "em" or (@unit == "" and wanted == :length)
  if @amount == 0 and is_length { return (0, "length", false) }
  (@amount, @unit, @unit == "" and wanted is :integer | :anything and @is_integer)
}

// `$` is the slot. Each pair has a selector of its own, so that one merge serves for all.
fn check(declaration: Str, wanted: Wanted, numbers: [Number] = Number.all) {
  var css = "", expected = List<Text>()
  for first in numbers {
    for second in numbers {
      pair = "#{first.name}-{second.name}"
      css.add("{pair} .a\{{declaration.replace("$", first.written)}}")
      css.add("{pair} .b\{{declaration.replace("$", second.written)}}")
      if first.as_read(wanted) != second.as_read(wanted) { expected.push("{pair} .btn") }
    }
  }

  result = merged(css)
  expect result.unparsed == []

  found = result.conflicts.map(conflict => conflict.selector)
  missed = expected.filter(pair => not found.has(pair))
  made_up = found.filter(pair => not expected.has(pair))
  expect (declaration, missed.first(), made_up.first()) == (declaration, none, none)
}

// Each has declarations, with `;` or a line break between them.
const slots: List<(Wanted, Text)> = [
  (
    :length,
    """
      margin:$; MARGIN:1px $ auto; padding:var(--x) $; border:$ solid rgb(0 0 0); grid-gap:$
      box-shadow:1px 1px rgb(0,0,0),inset $ 1px; -webkit-box-shadow:$ 1px; background:red $ 0/1px
      flex:1 1 $; flex:0 .5 $; -webkit-flex:1 0 $; grid-template-columns:repeat(2,1fr) [x] $
      grid-template-columns:repeat(2,$); grid:auto/repeat(auto-fill,minmax($,1fr))
      width:fit-content($); transform:rotate(0) translate(1px,$); transform:TranslateX($)
      transform:translateY($); transform:translateZ($); transform:translate3d(calc(1px),$,0)
      transform:perspective($); filter:blur($); backdrop-filter:drop-shadow(rgb(0,0,0) $ 1px)
      clip:rect($,0,0,0); clip-path:inset($ round 1px); clip-path:polygon(0 0,$ 1px)
      shape-outside:circle($); offset-path:ellipse(at $ 0); clip-path:xywh($ 0 1px 1px)
      background:linear-gradient(red,blue $); mask-image:radial-gradient(at $ 0,red,blue)
      background-image:repeating-linear-gradient(0,red $,blue 1px)
      background-image:-webkit-repeating-radial-gradient(red $,blue 1px)
      """,
  ),
  (
    :integer,
    """
      z-index:$; -webkit-line-clamp:$; grid-area:1/span $; counter-reset:x $; columns:1px $
      font-feature-settings:'liga' $; initial-letter:1.5 $; initial-letter:calc(2) $
      grid-template-rows:repeat($,1fr); grid:repeat(2,1fr)/REPEAT($,1fr); math-depth:add($)
      animation:x 1s steps($,end); transition-timing-function:steps($); z-index:env(x,$)
      grid:repeat(attr(x,$),1fr)/1fr; grid-area:calc(1)/$
      """,
  ),
  (:anything, "--x:$; --margin:$; --x:f([($)]); top:VAR(--x,$); opacity:calc(var(--x,1 * $))"),
  (
    :other,
    """
      opacity:$; line-height:$; font:1px/$ x; tab-size:$; border-image-width:$; border-color:$
      border-image:url(x) 1/$; aspect-ratio:$; scale:$; rotate:$; transform:$; flex-grow:$
      flex:$; flex:1 $; flex:$ 1 1; flex:auto 1 $; flex:1px 1 $; flex:var(--x) $; flex:1 1% $
      flex:1 1 calc(1 1 $); top:calc($ + 1px); top:calc(($)); margin:clamp(1px,$,2px); top:f($)
      transform:rotate($); transform:scale(1,$); transform:matrix(1,0,0,1,$,0)
      transform:translate(min($,1px)); transform:f(translate($)); filter:hue-rotate($)
      border:1px solid rgb(0,$,0); box-shadow:0 0 hsl($ 0% 0%); background:conic-gradient(red,blue $)
      background:linear-gradient($,red,blue); background:linear-gradient(in hsl $,red,blue)
      background:linear-gradient(var(--x,in hsl) $,red); background:linear-gradient(red,rgb($,0,0))
      z-index:calc($); order:max(1,($)); grid:repeat(round($),1fr)/1fr; initial-letter:$ 2
      initial-letter:drop $; animation:x 1s steps(2) $; animation:cubic-bezier($,0,1,1)
      unheard-of:$; unheard-of:translate($); margin-unheard-of:$; grid-template-rows:[$]
      """,
  ),
]

fn declarations(listed: Str) -> List<Text> {
  listed.replace("\n", ";").split(';').map(declaration => "{declaration.trim()}")
}

test "two numbers conflict just if a browser may read them differently in that slot" {
  (wanted, listed) = each(slots)
  for declaration in declarations(listed) { check(declaration, wanted) }
}

test "nothing is known of a number in a custom property or a fallback, however deep it is" {
  (_, listed) = each(slots)
  for declaration in declarations(listed) {
    (property, rest) = declaration.cut(':')
    value = rest else panic("it's a declaration")
    for moved in ["--x:{value}", "{property}:var(--x,{value})"] {
      check(moved, :anything, [:zero, :point_zero, :zero_px, :zero_em])
    }
  }
}

// The names are put together here, so that a slip in the library's list shows.
fn length_properties() -> List<Text> {
  var found = """
    top right bottom left inset gap row-gap column-gap column-width column-rule column-rule-width
    outline outline-width outline-offset border-spacing border-radius box-shadow text-shadow
    font-size letter-spacing word-spacing text-indent vertical-align flex-basis shape-margin
    text-decoration text-decoration-thickness text-underline-offset -webkit-text-stroke
    -webkit-text-stroke-width translate transform-origin perspective perspective-origin
    object-position offset-anchor offset-distance offset-position overflow-clip-margin
    background-position-x background-position-y grid grid-template contain-intrinsic-size
    """.words()
    .map(name => "{name}")

  logical = ["-block", "-inline"].flat_map(axis => ["", "-start", "-end"].map(end => axis + end))
  for side in logical { found.push("inset{side}") }
  for side in logical + ["", "-top", "-right", "-bottom", "-left"] {
    for box in ["margin", "padding", "scroll-margin", "scroll-padding", "border"] {
      found.push(box + side)
    }

    found.push("border{side}-width")
  }

  for size in ["width", "height", "block-size", "inline-size"] {
    for bound in ["", "min-", "max-", "contain-intrinsic-"] { found.push(bound + size) }
  }

  for (edges, ends) in [("top bottom", "left right"), ("start end", "start end")] {
    for edge in edges.words() {
      found.append(ends.words().map(end => "border-{edge}-{end}-radius"))
    }
  }

  for layer in ["background", "mask"] {
    for part in ["", "-position", "-size"] { found.push(layer + part) }
  }

  for tracks in ["rows", "columns"] {
    found.append(["grid-template-{tracks}", "grid-auto-{tracks}"])
  }

  found
}

fn integer_properties() -> List<Text> {
  var found = """
    z-index order reading-order orphans widows columns column-count line-clamp max-lines math-depth
    counter-increment counter-reset counter-set font-feature-settings text-combine-upright
    hyphenate-limit-chars hyphenate-limit-lines grid-area -webkit-box-ordinal-group
    -webkit-box-flex-group -ms-flex-order
    """.words()
    .map(name => "{name}")

  for axis in ["row", "column"] {
    found.append(["", "-start", "-end"].map(end => "grid-{axis}{end}") + ["-ms-grid-{axis}-span"])
  }

  found
}

test "each property that takes a length or an integer is known" {
  numbers: List<Number> = [:zero, :zero_px, :one, :point_one]
  for property in length_properties() { check("{property}:$", :length, numbers) }
  for property in integer_properties() { check("{property}:$", :integer, numbers) }
}

test "each math function reads an integer as any other number, and no plain zero as a length" {
  functions = "calc -webkit-calc min max clamp round mod rem abs sign pow sqrt hypot log exp"
  for function in "{functions} sin cos tan asin acos atan atan2".words() {
    for property in ["top", "z-index"] {
      check("{property}:{function}($)", :other, [:zero, :zero_px, :one, :point_one])
    }
  }
}

test "a hash is a color, unless it's an element's id" {
  (declaration, is_id) = each(
    ("background:$", false),
    ("--x:element(#x) $", false),
    ("background:element($)", true),
    ("mask:-MOZ-Element( $ )", true),
    ("--x:f(element($))", true),
  )

  // Each has the id that it stands for. All are one color.
  hashes = [("#abc", 0), (`#\61 bc`, 0), ("#ABC", 1), ("#aBc", 2), ("#aabbcc", 3), ("#abcf", 4)]
  for first in hashes {
    for second in hashes {
      result = against(declaration.replace("$", first.0), declaration.replace("$", second.0))
      expect (result.css, result.conflicts.size == 1) == (result.css, is_id and first.1 != second.1)
    }
  }
}
