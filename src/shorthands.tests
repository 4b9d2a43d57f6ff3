test "no row names a shorthand before that one's own rows" {
  for _, parts in expansions { expect not parts.any(part => expansions.has(part)) }
}

expect longhands("border", []).size == 17
expect longhands("font", []).has("line-height")
expect longhands("color", []) == ["color"]

// What each shorthand sets in CSS, with every name written out. A shorthand may have several lines,
// and a name on the right may be another shorthand.
const definitions = """
  -webkit-text-stroke: -webkit-text-stroke-width -webkit-text-stroke-color
  animation: animation-name animation-duration animation-timing-function animation-delay
  animation: animation-iteration-count animation-direction animation-fill-mode
  animation: animation-play-state animation-timeline animation-range
  animation-range: animation-range-start animation-range-end
  background: background-color background-image background-position background-size
  background: background-repeat background-attachment background-origin background-clip
  background-position: background-position-x background-position-y
  border: border-top border-right border-bottom border-left border-image
  border-block: border-block-width border-block-style border-block-color
  border-block-color: border-block-start-color border-block-end-color
  border-block-end: border-block-end-width border-block-end-style border-block-end-color
  border-block-start: border-block-start-width border-block-start-style border-block-start-color
  border-block-style: border-block-start-style border-block-end-style
  border-block-width: border-block-start-width border-block-end-width
  border-bottom: border-bottom-width border-bottom-style border-bottom-color
  border-color: border-top-color border-right-color border-bottom-color border-left-color
  border-image: border-image-source border-image-slice border-image-width border-image-outset
  border-image: border-image-repeat
  border-inline: border-inline-width border-inline-style border-inline-color
  border-inline-color: border-inline-start-color border-inline-end-color
  border-inline-end: border-inline-end-width border-inline-end-style border-inline-end-color
  border-inline-start: border-inline-start-width border-inline-start-style border-inline-start-color
  border-inline-style: border-inline-start-style border-inline-end-style
  border-inline-width: border-inline-start-width border-inline-end-width
  border-left: border-left-width border-left-style border-left-color
  border-radius: border-top-left-radius border-top-right-radius
  border-radius: border-bottom-left-radius border-bottom-right-radius
  border-right: border-right-width border-right-style border-right-color
  border-style: border-top-style border-right-style border-bottom-style border-left-style
  border-top: border-top-width border-top-style border-top-color
  border-width: border-top-width border-right-width border-bottom-width border-left-width
  caret: caret-color caret-animation caret-shape
  column-rule: column-rule-width column-rule-style column-rule-color
  columns: column-width column-count
  contain-intrinsic-size: contain-intrinsic-width contain-intrinsic-height
  container: container-name container-type
  flex: flex-grow flex-shrink flex-basis
  flex-flow: flex-direction flex-wrap
  font: font-style font-variant font-weight font-width font-size line-height font-family
  font: font-kerning font-feature-settings font-size-adjust font-optical-sizing
  font: font-variation-settings font-language-override
  font-synthesis: font-synthesis-weight font-synthesis-style font-synthesis-small-caps
  font-synthesis: font-synthesis-position
  font-variant: font-variant-caps font-variant-ligatures font-variant-numeric font-variant-emoji
  font-variant: font-variant-east-asian font-variant-alternates font-variant-position
  gap: row-gap column-gap
  grid: grid-template grid-auto-rows grid-auto-columns grid-auto-flow
  grid-area: grid-row-start grid-column-start grid-row-end grid-column-end
  grid-column: grid-column-start grid-column-end
  grid-row: grid-row-start grid-row-end
  grid-template: grid-template-rows grid-template-columns grid-template-areas
  inset: top right bottom left
  inset-block: inset-block-start inset-block-end
  inset-inline: inset-inline-start inset-inline-end
  list-style: list-style-type list-style-position list-style-image
  margin: margin-top margin-right margin-bottom margin-left
  margin-block: margin-block-start margin-block-end
  margin-inline: margin-inline-start margin-inline-end
  marker: marker-start marker-mid marker-end
  mask: mask-image mask-mode mask-position mask-size mask-repeat mask-origin mask-clip
  mask: mask-composite mask-border
  mask-border: mask-border-source mask-border-slice mask-border-width mask-border-outset
  mask-border: mask-border-repeat mask-border-mode
  offset: offset-position offset-path offset-distance offset-rotate offset-anchor
  outline: outline-width outline-style outline-color
  overflow: overflow-x overflow-y
  overscroll-behavior: overscroll-behavior-x overscroll-behavior-y
  padding: padding-top padding-right padding-bottom padding-left
  padding-block: padding-block-start padding-block-end
  padding-inline: padding-inline-start padding-inline-end
  page-break-after: break-after
  page-break-before: break-before
  page-break-inside: break-inside
  place-content: align-content justify-content
  place-items: align-items justify-items
  place-self: align-self justify-self
  position-try: position-try-order position-try-fallbacks
  scroll-margin: scroll-margin-top scroll-margin-right scroll-margin-bottom scroll-margin-left
  scroll-margin-block: scroll-margin-block-start scroll-margin-block-end
  scroll-margin-inline: scroll-margin-inline-start scroll-margin-inline-end
  scroll-padding: scroll-padding-top scroll-padding-right scroll-padding-bottom scroll-padding-left
  scroll-padding-block: scroll-padding-block-start scroll-padding-block-end
  scroll-padding-inline: scroll-padding-inline-start scroll-padding-inline-end
  scroll-timeline: scroll-timeline-name scroll-timeline-axis
  text-box: text-box-trim text-box-edge
  text-decoration: text-decoration-line text-decoration-style text-decoration-color
  text-decoration: text-decoration-thickness
  text-emphasis: text-emphasis-style text-emphasis-color
  text-wrap: text-wrap-mode text-wrap-style
  transition: transition-property transition-duration transition-timing-function transition-delay
  transition: transition-behavior
  view-timeline: view-timeline-name view-timeline-axis view-timeline-inset
  white-space: white-space-collapse text-wrap-mode
  """

fn defined_longhands(property: Str) -> List<Text> {
  var found = List<Text>()
  for line in definitions.lines() {
    parts = line.strip_prefix("{property}:") else continue
    for part in parts.words() { found.append(defined_longhands(part)) }
  }

  if found.is_empty() { [property] } else { found }
}

test "each shorthand sets just what CSS says that it does" {
  defined = Set.of(definitions.lines().map(line => "{line.cut(':').0}"))
  expect Set.of(expansions.keys()) == defined
  for shorthand in defined {
    expect longhands(shorthand, []).sorted() == defined_longhands(shorthand).sorted()
  }
}

test "`all` sets everything but custom properties and the direction of text" {
  expect longhands("all", ["gap", "--x", "direction", "unicode-bidi", "-webkit-x"])
    == ["row-gap", "column-gap", "-webkit-x"]
}

test "a shorthand for the four sides has one for each logical axis too" {
  direction = each("block", "inline")
  for shorthand, parts in expansions {
    if parts.size != 4 or not parts.any(part => part.ends_with("top")) { continue }

    axis = "{shorthand}-{direction}"
    expect longhands(axis, []) == ["{axis}-start", "{axis}-end"]
  }
}
