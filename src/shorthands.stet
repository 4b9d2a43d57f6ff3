// Knows which properties a shorthand sets, so that `background` competes with `background-color`.

import ./stylesheet { is_custom_property }

const sides = "top right bottom left"
const ends = "start end"
const stroke = "width style color"

// A row has a shorthand, a pattern for the names of what it sets, and the words that replace its
// `*`. A shorthand may have several rows, and may name one from an earlier row.
const rows: List<(Text, Text, Text)> = [
  ("-webkit-text-stroke", "-webkit-text-stroke-*", "width color"),
  ("animation-range", "animation-range-*", ends),
  ("animation", "animation-*", "name duration timing-function delay iteration-count direction"),
  ("animation", "animation-*", "fill-mode play-state timeline range"),
  ("background-position", "background-position-*", "x y"),
  ("background", "background-*", "color image position size repeat attachment origin clip"),
  ("border-top", "border-top-*", stroke),
  ("border-right", "border-right-*", stroke),
  ("border-bottom", "border-bottom-*", stroke),
  ("border-left", "border-left-*", stroke),
  ("border-width", "border-*-width", sides),
  ("border-style", "border-*-style", sides),
  ("border-color", "border-*-color", sides),
  ("border-image", "border-image-*", "source slice width outset repeat"),
  ("border", "border-*", "width style color image"),
  ("border-radius", "border-*-radius", "top-left top-right bottom-right bottom-left"),
  ("border-block-start", "border-block-start-*", stroke),
  ("border-block-end", "border-block-end-*", stroke),
  ("border-block", "border-block-*", ends),
  ("border-block-width", "border-block-*-width", ends),
  ("border-block-style", "border-block-*-style", ends),
  ("border-block-color", "border-block-*-color", ends),
  ("border-inline-start", "border-inline-start-*", stroke),
  ("border-inline-end", "border-inline-end-*", stroke),
  ("border-inline", "border-inline-*", ends),
  ("border-inline-width", "border-inline-*-width", ends),
  ("border-inline-style", "border-inline-*-style", ends),
  ("border-inline-color", "border-inline-*-color", ends),
  ("caret", "caret-*", "color animation shape"),
  ("column-rule", "column-rule-*", stroke),
  ("columns", "column-*", "width count"),
  ("contain-intrinsic-size", "contain-intrinsic-*", "width height"),
  ("container", "container-*", "name type"),
  ("flex", "flex-*", "grow shrink basis"),
  ("flex-flow", "flex-*", "direction wrap"),
  ("font-synthesis", "font-synthesis-*", "weight style small-caps position"),
  ("font-variant", "font-variant-*", "caps ligatures numeric east-asian alternates position emoji"),
  ("font", "font-*", "style variant weight width size family kerning feature-settings"),
  ("font", "font-*", "size-adjust optical-sizing variation-settings language-override"),
  ("font", "*", "line-height"),
  ("gap", "*-gap", "row column"),
  ("grid-row", "grid-row-*", ends),
  ("grid-column", "grid-column-*", ends),
  ("grid-area", "grid-*", "row column"),
  ("grid-template", "grid-template-*", "rows columns areas"),
  ("grid", "grid-*", "template auto-rows auto-columns auto-flow"),
  ("inset", "*", sides),
  ("inset-block", "inset-block-*", ends),
  ("inset-inline", "inset-inline-*", ends),
  ("list-style", "list-style-*", "type position image"),
  ("margin", "margin-*", sides),
  ("margin-block", "margin-block-*", ends),
  ("margin-inline", "margin-inline-*", ends),
  ("marker", "marker-*", "start mid end"),
  ("mask-border", "mask-border-*", "source slice width outset repeat mode"),
  ("mask", "mask-*", "image mode position size repeat origin clip composite border"),
  ("offset", "offset-*", "position path distance rotate anchor"),
  ("outline", "outline-*", stroke),
  ("overflow", "overflow-*", "x y"),
  ("overscroll-behavior", "overscroll-behavior-*", "x y"),
  ("padding", "padding-*", sides),
  ("padding-block", "padding-block-*", ends),
  ("padding-inline", "padding-inline-*", ends),
  ("page-break-after", "*", "break-after"),
  ("page-break-before", "*", "break-before"),
  ("page-break-inside", "*", "break-inside"),
  ("place-content", "*-content", "align justify"),
  ("place-items", "*-items", "align justify"),
  ("place-self", "*-self", "align justify"),
  ("position-try", "position-try-*", "order fallbacks"),
  ("scroll-margin", "scroll-margin-*", sides),
  ("scroll-margin-block", "scroll-margin-block-*", ends),
  ("scroll-margin-inline", "scroll-margin-inline-*", ends),
  ("scroll-padding", "scroll-padding-*", sides),
  ("scroll-padding-block", "scroll-padding-block-*", ends),
  ("scroll-padding-inline", "scroll-padding-inline-*", ends),
  ("scroll-timeline", "scroll-timeline-*", "name axis"),
  ("text-box", "text-box-*", "trim edge"),
  ("text-decoration", "text-decoration-*", "line style color thickness"),
  ("text-emphasis", "text-emphasis-*", "style color"),
  ("text-wrap", "text-wrap-*", "mode style"),
  ("transition", "transition-*", "property duration timing-function delay behavior"),
  ("view-timeline", "view-timeline-*", "name axis inset"),
  ("white-space", "*", "white-space-collapse text-wrap-mode"),
]

// Some properties still answer to an older name.
pub fn standard_name(property: Str) -> Str {
  match property {
    "color-adjust" => "print-color-adjust"
    "font-stretch" => "font-width"
    "grid-column-gap" => "column-gap"
    "grid-gap" => "gap"
    "grid-row-gap" => "row-gap"
    "word-wrap" => "overflow-wrap"
    else => property
  }
}

const expansions = expand_rows()

fn expand_rows() -> Map<Text, List<Text>> {
  var expanded = Map<Text, List<Text>>()
  for (shorthand, pattern, words) in rows {
    for word in words.words() {
      property = pattern.replace("*", word)
      parts: List<Text> = expanded.get(property) else [property]
      expanded.get_or_insert(shorthand, []).append(parts)
    }
  }

  expanded
}

// Returns the properties that a declaration of `property` sets. `all` sets too many to list, so for
// that it returns the ones that are set by any of `rivals`.
pub fn longhands(property: Str, rivals: [Text]) -> List<Text> {
  if property == "all" {
    rivals.flat_map(expansion).filter(is_reset_by_all)
  } else {
    expansion(property)
  }
}

fn expansion(property: Str) -> List<Text> {
  name = standard_name(property)
  expansions.get(name) else [name]
}

fn is_reset_by_all(property: Str) -> Bool {
  not is_custom_property(property) and property is not "direction" | "unicode-bidi"
}

// Returns the one of `properties` that all the others set in full, if there is one.
pub fn narrowest(properties: [Text]) -> Text? {
  distinct_properties = Set.of(properties).keys()
  distinct_properties.first_where(inner => distinct_properties.all(outer => covers(outer, inner)))
}

fn covers(outer: Str, inner: Str) -> Bool {
  outer == "all" or expansion(inner).all(longhand => expansion(outer).has(longhand))
}
