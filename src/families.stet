// Works out which classes a table merges with each other.

import ./renames { Rename }
import ./tokens { Tokens }

// A name that one token brings up: a member's, or that of a family, which goes by its new name.
pub data Mention { at: Size, name: Text }

// Each family has at least two members. `mentions` has each class in the text that's a member.
pub type Families {
  by_member: Map<Text, Text>,
  by_name: Map<Text, List<Text>>,
  pub readonly mentions: List<Mention>,
}

// `classes` has the indexes of the tokens that name classes in parsed selectors.
pub fn Families.new(rows: [Rename], tokens: Tokens, classes: [Size]) -> Families {
  var new_names = Map.of(rows, row => (row.old_name, row.new_name))
  targets = Set.of(rows.map(row => row.new_name))
  var mentions = List<Mention>()
  for at in classes {
    name = tokens.meaning(at)
    if targets.has(name) and not new_names.has(name) { new_names[name] = name }
    if new_names.has(name) { mentions.push(Mention { at, name }) }
  }

  var by_name = Map<Text, List<Text>>()
  for member, family in new_names { by_name.get_or_insert(family, []).push(member) }
  by_name.retain((_, members) => members.size > 1)
  new_names.retain((_, family) => by_name.has(family))
  mentions.retain(mention => new_names.has(mention.name))
  Families { by_member: new_names, by_name, mentions }
}

pub fn Families.family_of(self, member: Str) -> Str { @by_member[member] }

pub fn Families.members(self, family: Str) -> [Text] { @by_name[family] }
