// Gathers the names that are mentioned in a selector, and in the rules and scopes around it.

import ./families { Mention }
import ./stylesheet { Rule }
import ./tokens { Run }

// Inside a scope, `&` is its root. So what it stands for only goes up to the nearest one.
pub type Reach = top_level | nearest_scope

// `handed_down` has the names for each rule that has others nested in it, unless there are none.
pub type Surroundings { rules: [Rule], mentions: List<Mention>, handed_down: Map<Size, Set<Text>> }

// `mentions` are in the order of the text.
pub fn Surroundings.new(rules: [Rule], take mentions: List<Mention>, reach: Reach) -> Surroundings {
  var found = Surroundings { rules, mentions, handed_down: Map() }
  for at, rule in rules {
    // A rule that has any others inside it is followed by one.
    is_holder = rule.subject == at and rules.get(at + 1)?.parent == at
    if not is_holder or (reach == :nearest_scope and rule.prelude is :scope(_, _)) { continue }

    names = found.in_and_around(at, rule.run)
    if not names.is_empty() { found.handed_down[at] = names }
  }

  found
}

pub fn Surroundings.around(self, rule: Size) -> read Set<Text>? {
  @handed_down.get(try stylesheet.outer_subject(@rules, rule))
}

// `run` is all or part of the rule's prelude.
pub fn Surroundings.in_and_around(self, rule: Size, run: Run) -> Set<Text> {
  var names = Set.of(@mentions_in(run).map(mention => mention.name))
  if @around(rule) is some(outer) { names.add_all(outer) }
  names
}

// Whether `in_and_around` would return any.
pub fn Surroundings.has_any(self, rule: Size, run: Run) -> Bool {
  @around(rule) is not none or not @mentions_in(run).is_empty()
}

fn Surroundings.mentions_in(self, run: Run) -> [Mention] {
  first = @mentions.partition_point(mention => mention.at < run.start)
  end = @mentions.partition_point(mention => mention.at < run.end)
  @mentions[first..end]
}
