test "no row names a shorthand before that one's own rows" {
  for _, parts in expansions { expect not parts.any(part => expansions.has(part)) }
}

expect longhands("border", []).size == 17
expect longhands("font", []).has("line-height")
expect longhands("color", []) == ["color"]
