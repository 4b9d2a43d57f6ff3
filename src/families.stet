// Works out which classes a table merges with each other.

import ./renames { Rename }
import ./tokens { Tokens }

// A name that one token brings up: a member's, or that of a family, which goes by its new name.
pub data Mention { at: Size, name: Text }

// `mentions` has each class in the text that's in a family of at least two.
pub type Families {
  by_member: Map<Text, Text>,
  by_name: Map<Text, List<Text>>,
  pub readonly mentions: List<Mention>,
}

// `classes` has the indexes of the tokens that name classes in parsed selectors.
pub fn Families.new(rows: [Rename], tokens: Tokens, classes: [Size]) -> Families {
  proved require renames.is_valid_table(rows)
  claim every mention in result.mentions {
    classes.has(mention.at) and renames.is_named(rows, tokens.meaning(mention.at))
  }

  claim every at in classes {
    if renames.is_merged(rows, tokens.meaning(at)) {
      any mention in result.mentions { mention.at == at }
    }
  }

  named = named_classes(rows, tokens, classes)
  by_member = new_names(rows, named)
  by_name = grouped(by_member)
  mentions = named.filter(mention => by_name[by_member[mention.name]].size > 1)
  Families { by_member, by_name, mentions }
}

// Returns the classes that are some row's old or new name.
fn named_classes(rows: [Rename], tokens: Tokens, classes: [Size]) -> List<Mention> {
  claim every mention in result {
    classes.has(mention.at)
      and mention.name == tokens.meaning(mention.at)
      and renames.is_named(rows, mention.name)
  }

  claim every at in classes {
    if renames.is_named(rows, tokens.meaning(at)) {
      any mention in result { mention.at == at }
    }
  }

  old_names = Set.of(rows.map(row => row.old_name))
  targets = Set.of(rows.map(row => row.new_name))
  var found = List<Mention>()
  for at in classes {
    name = tokens.meaning(at)
    if old_names.has(name) or targets.has(name) { found.push(Mention { at, name }) }
  }

  found
}

// A new name that's in the text, and is no row's old name, is its own new name.
fn new_names(rows: [Rename], named: [Mention]) -> Map<Text, Text> {
  proved require renames.is_valid_table(rows)
  claim every row in rows { result.get(row.old_name) == row.new_name }

  var found = Map<Text, Text>()
  for row in rows { found[row.old_name] = row.new_name }
  for mention in named {
    if not found.has(mention.name) { found[mention.name] = mention.name }
  }

  found
}

fn grouped(by_member: Map<Text, Text>) -> Map<Text, List<Text>> {
  claim every member, family in by_member { result.has(family) and result[family].has(member) }

  var by_name = Map<Text, List<Text>>()
  for member, family in by_member { by_name.get_or_insert(family, []).push(member) }
  by_name
}

pub fn Families.family_of(self, member: Str) -> Str {
  require @by_member.has(member)

  @by_member[member]
}

pub fn Families.members(self, family: Str) -> [Text] {
  require @by_name.has(family)

  @by_name[family]
}
