// Numbers selectors, conditions and their parts, so that equal ones get the same Id. A term refers
// to its parts by their Ids, so a nested rule doesn't copy all that's around it.

import ./selectors { Combinator }

pub type Id = Size

// The empty bag, and what's to the left of a selector's first compound.
pub const nothing: Id = 0

// A selector, as its last compound and the selector to the left of that. `simples` is a bag.
pub data Chain { left: Id, combinator: Combinator, simples: Id }

pub type Term =
  | empty
  | bag(rest: Id, largest: Id)  // Items in no order, which may repeat.
  | class(Text)
  | word(Text)
  | with_list(name: Text, selectors: Id)
  | selector(Chain)
  | layer(outer: Id, name: Text)
  | anonymous_layer(rule: Size)
  | scope(outer: Id, root: Id, limit: Id)

pub type Terms { ids: Map<Term, Id> }

pub fn Terms.new() -> Terms { Terms { ids: Map.of_pairs([(Term.empty, nothing)]) } }

pub fn Terms.id(edit self, term: Term) -> Id {
  next = @ids.size
  @ids.get_or_insert(term, next)
}

// Returns the bag that has all that's in `bag`, and `items` too.
pub fn Terms.bag_with(edit self, bag: Id, take items: List<Id>) -> Id {
  smallest = items.min() else return bag

  // A bag is built in order of its items' Ids, so take off those that have to come after a new one.
  var built = bag
  while @ids.key_at(built) is :bag(rest, largest) and largest > smallest {
    items.push(largest)
    built = rest
  }

  items.sort()
  for item in items { built = @id(:bag(built, item)) }
  built
}

// Returns the bag that has each of `items` once.
pub fn Terms.set_of(edit self, items: [Id]) -> Id { @bag_with(nothing, Set.of(items).keys()) }

// Returns `set` if it has `item`, and otherwise the bag that has that too.
pub fn Terms.set_with(edit self, set: Id, item: Id) -> Id {
  var left = set
  while @ids.key_at(left) is :bag(rest, largest) and largest >= item {
    if largest == item { return set }
    left = rest
  }

  @bag_with(set, [item])
}
