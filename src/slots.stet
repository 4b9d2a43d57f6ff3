// Knows what CSS wants where each token of a value stands, which is that token's slot. It decides
// what a browser makes of a plain number, which has no unit, and of a hash.

import ./names { set_of }
import ./stylesheet { is_custom_property }
import ./tokens { Run, Tokens, is_number }

pub type Slot =
  | length   // A zero here is a zero length.
  | integer  // An integer is or may be wanted, and `1.0` isn't one.
  | id       // A hash here is a selector, even if it looks like a color.
  | other

// What a property takes, or a pair of brackets in its value.
type Grammar =
  | lengths
  | functions  // It takes no length itself, but some of its functions do.
  | integers
  | anything  // It's put into some other value, in any slot.
  | numbers   // Or whatever isn't known.
  | flex
  | initial_letter
  | repeat_count    // The first argument of `repeat()`, which lengths follow.
  | gradient_angle  // The same for `linear-gradient()`.

// None of these takes a plain number too, which CSS would prefer, as it does in `line-height`.
const length_properties = set_of(
  """
    top right bottom left inset inset-block inset-block-start inset-block-end
    inset-inline inset-inline-start inset-inline-end
    width min-width max-width inline-size min-inline-size max-inline-size
    height min-height max-height block-size min-block-size max-block-size
    contain-intrinsic-size contain-intrinsic-width contain-intrinsic-height
    contain-intrinsic-inline-size contain-intrinsic-block-size
    border-spacing border-radius border-top-left-radius border-top-right-radius
    border-bottom-left-radius border-bottom-right-radius border-start-start-radius
    border-start-end-radius border-end-start-radius border-end-end-radius
    outline outline-width outline-offset box-shadow overflow-clip-margin shape-margin
    gap row-gap column-gap column-width column-rule column-rule-width flex-basis
    grid grid-template grid-template-rows grid-template-columns grid-auto-rows grid-auto-columns
    background background-position background-position-x background-position-y background-size
    mask mask-position mask-size object-position offset-anchor offset-distance offset-position
    translate transform-origin perspective perspective-origin
    font-size letter-spacing word-spacing vertical-align text-indent text-shadow text-stroke
    text-stroke-width text-decoration text-decoration-thickness text-underline-offset
    """
    + on_each_side("margin* padding* scroll-margin* scroll-padding* border* border*-width")
)

const function_properties = set_of(
  "transform filter backdrop-filter clip clip-path shape-outside offset-path"
    + " background-image mask-image"
)

const integer_properties = set_of("""
  z-index order reading-order flex-order box-ordinal-group box-flex-group
  grid-area grid-row grid-row-start grid-row-end grid-row-span
  grid-column grid-column-start grid-column-end grid-column-span
  columns column-count orphans widows line-clamp max-lines
  counter-increment counter-reset counter-set font-feature-settings math-depth
  hyphenate-limit-chars hyphenate-limit-lines text-combine-upright
  """)

const length_functions = set_of("""
  translate translatex translatey translatez translate3d perspective blur drop-shadow
  rect inset xywh circle ellipse polygon minmax fit-content
  radial-gradient repeating-radial-gradient
  """)

// Their result is rounded if an integer is wanted.
const math_functions = set_of(
  "calc min max clamp round mod rem abs sign pow sqrt hypot log exp"
    + " sin cos tan asin acos atan atan2"
)

// Repeats `patterns` with each side in place of their `*`, and once with none.
fn on_each_side(patterns: Str) -> Text {
  logical = ["-block", "-inline"].flat_map(axis => [axis, "{axis}-start", "{axis}-end"])
  sides = logical + ["", "-top", "-right", "-bottom", "-left"]
  sides.map(side => " " + patterns.replace("*", side)).join("")
}

// What's read up to the token at `end`. If it's the inside of `element()`, then `id_at` is where
// that begins, whatever the grammar.
data Group { grammar: Grammar, end: Size, id_at: Size? = none }

// Returns a Slot for each token of `value`. `property` is a standard name.
pub fn in_value(tokens: Tokens, property: Str, value: Run) -> List<Slot> {
  var found = List<Slot>(), around = List<Group>()
  var group = Group { grammar: grammar_of(property), end: value.end }
  for at in value.start..value.end {
    if at == group.end and around.pop() is some(outer) { group = outer }

    token = tokens.items[at]
    is_id = token.kind == :hash and at == group.id_at
    before = Run { start: value.start, end: at }
    found.push(if is_id { :id } else { group.grammar.slot(tokens, before) })

    if token.closer is some(closer) {
      function = tokens.function_name(at) else ""
      id_at = if function == "element" { at + 1 } else { none }
      around.push(group)
      group = Group { grammar: group.grammar.inside(function), end: closer, id_at }
    } else if token.kind == :mark(',') and group.grammar is :repeat_count | :gradient_angle {
      group.grammar = :lengths
    }
  }

  found
}

fn grammar_of(property: Str) -> Grammar {
  match names.without_vendor(property) {
    name if is_custom_property(name) => :anything
    name if length_properties.has(name) => :lengths
    name if function_properties.has(name) => :functions
    name if integer_properties.has(name) => :integers
    "flex" => :flex
    "initial-letter" => :initial_letter
    else => :numbers
  }
}

// `function` is empty for other brackets.
fn Grammar.inside(self, function: Str) -> Grammar {
  if self == :anything { return :anything }

  is_known = self is :lengths | :functions
  match function {
    "var" => :anything
    "steps" => :integers
    "repeat" => if is_known { :repeat_count } else { :integers }
    "linear-gradient" | "repeating-linear-gradient" if is_known => :gradient_angle
    name if is_known and length_functions.has(name) => :lengths
    name if math_functions.has(name) => :numbers
    // Any other may hand its argument on, as `env()` does with its fallback.
    else => if self is :integers | :repeat_count | :initial_letter { :integers } else { :numbers }
  }
}

// `before` has the value's earlier tokens.
fn Grammar.slot(self, tokens: Tokens, before: Run) -> Slot {
  count = before.end - before.start
  match self {
    :lengths => :length
    :integers | :anything | :repeat_count => :integer
    :functions | :numbers | :gradient_angle => :other
    :flex => {
      follows_factors = count >= 2
        and is_number(tokens.written(before.end - 2))
        and is_number(tokens.written(before.end - 1))
      if follows_factors { :length } else { :other }
    }
    // A size comes first, and then how many lines the letter sinks.
    :initial_letter => {
      if count > 0 and tokens.items[before.end - 1].kind != :name { :integer } else { :other }
    }
  }
}
