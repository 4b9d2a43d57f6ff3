// The renaming table.

import ./names

// One row of the table. Names are written as in HTML's `class` attribute, with no dot or escapes.
pub data Rename { old_name: Text, new_name: Text }

pub type Flaw =
  // A name is empty, or has whitespace or a NUL, so no element could have it as a class.
  | not_a_class_name
  // A name is written as a selector. Taken as it is, it would silently match nothing.
  | leading_dot
  // An earlier row gives the same old name another new name.
  | contradiction

// Why a table was refused. `row` is the index of the first bad row.
pub data BadRename { row: Size, flaw: Flaw }

BadRename is Shown {
  fn text(self) -> Text {
    problem = match @flaw {
      :not_a_class_name => "a class name can't be empty, or have whitespace or a NUL"
      :leading_dot => "write a class name without its dot"
      :contradiction => "an earlier row gives this class another name"
    }

    "row {@row + 1} of the renaming table: {problem}"
  }
}

pub type Table { new_names: Map<Text, Text> }

pub fn Table.empty() -> Table { Table { new_names: Map() } }

pub spec fn is_valid_table(rows: [Rename]) -> Bool {
  every row in rows {
    is_valid_name(row.old_name) and is_valid_name(row.new_name) and every other in rows {
      other.old_name != row.old_name or other.new_name == row.new_name
    }
  }
}

spec fn is_valid_name(name: [u8]) -> Bool {
  name.size > 0
    and name[0] != '.'
    and every byte in name { byte is not 0 | ' ' | '\t' | '\n' | '\r' | 0x0c }
}

pub spec fn is_renamed(rows: [Rename], class: Str) -> Bool {
  any row in rows { row.old_name == class and row.new_name != class }
}

// The table gives `class` the same new name as another old name.
pub spec fn is_merged(rows: [Rename], class: Str) -> Bool {
  any row in rows {
    row.old_name == class
      and any other in rows { other.old_name != class and other.new_name == row.new_name }
  }
}

pub spec fn is_named(rows: [Rename], class: Str) -> Bool {
  any row in rows { row.old_name == class or row.new_name == class }
}

pub fn Table.new(rows: [Rename]) -> Table {
  claim succeeds == is_valid_table(rows)

  // Every row counts, and there's nothing in the table but the rows.
  claim if succeeds {
    every rename in rows { result.new_names.get(rename.old_name) == rename.new_name }
  }

  claim if succeeds {
    every name, _ in result.new_names {
      any rename in rows { rename.old_name == name }
    }
  }

  var new_names = Map<Text, Text>()
  for row, rename in rows {
    invariant every name, new_name in new_names {
      any done in rows { done.old_name == name and done.new_name == new_name }
    }

    if (flaw_in(rename.old_name) else flaw_in(rename.new_name)) is some(flaw) {
      fail BadRename { row, flaw }
    }

    if new_names.get(rename.old_name) is some(earlier) and earlier != rename.new_name {
      fail BadRename { row, flaw: :contradiction }
    }

    new_names[rename.old_name] = rename.new_name
  }

  Table { new_names }
}

// Returns none if the class keeps its name. A new name isn't renamed again, so two can be swapped.
pub fn Table.new_name(self, class: Str) -> Str? {
  claim (result else class) == (@new_names.get(class) else class)

  name = try @new_names.get(class)
  if name == class { none } else { name }
}

fn flaw_in(name: Str) -> Flaw? {
  claim (result is none) == is_valid_name(name)

  if name.is_empty() or name.has(0) or name.bytes.find_in(names.whitespace) is not none {
    return :not_a_class_name
  }

  if name.starts_with(".") { :leading_dot } else { none }
}
