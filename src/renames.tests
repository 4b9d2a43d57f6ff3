import /tests/helpers { row, rows_of }

test "each class is renamed once, by its exact name" {
  renames = Table(rows_of("a>b b>a a>b c>c w-1.5>2xl"))
  expect renames.new_name("a") == "b" and renames.new_name("b") == "a"
  expect renames.new_name("w-1.5") == "2xl"
  expect renames.new_name(each("A", "aa", "c")) is none
}

test "a name that can't be meant is refused, in either column" {
  (name, flaw) = each(
    ("", Flaw.not_a_class_name),
    ("btn big", Flaw.not_a_class_name),
    ("a\u{0}", Flaw.not_a_class_name),
    (".btn", Flaw.leading_dot),
  )

  rows = [row("a", "b"), each(row(name, "x"), row("x", name))]
  expect Table(rows) fails BadRename { row: 1, flaw }
}

test "a refusal says which row is bad, counting from 1, and why" {
  (flaw, problem) = each(
    (Flaw.not_a_class_name, "a class name can't be empty, or have whitespace or a NUL"),
    (Flaw.leading_dot, "write a class name without its dot"),
    (Flaw.contradiction, "an earlier row gives this class another name"),
  )

  expect "{BadRename { row: 2, flaw }}" == "row 3 of the renaming table: {problem}"
}

test "a class can't have two new names" {
  rows = [row("a", each("a", "b")), row("x", "y"), row("a", "c")]
  expect Table(rows) fails BadRename { row: 2, flaw: :contradiction }
}
