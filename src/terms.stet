// Numbers selectors, conditions and their parts, so that equal ones get the same Id. A term refers
// to its parts by their Ids, so a nested rule doesn't copy all that's around it.
//
// There are two kinds of collection. A bag may repeat an item, and is cheap to add to. A set has no
// repeats and is cheaper to make, but nothing can be added to it.

import ./selectors { Combinator }

pub type Id = Size

// A Size is at most 2^56, which takes 57 bits. So any two Ids differ in one of these.
const id_bits = 57

// A set is kept in pieces, each for a range of this many Ids. One that differs from another in an
// item costs one new piece and a new list of pieces. Those two are about as long as each other at
// 256 * 256 Ids, which is a very long list of selectors. Any other size gives the same answers.
const ids_per_piece = 256

// As a selector it's `*`, which asks nothing of an element.
pub const empty_bag: Id = 0

// A selector that matches no element.
pub const impossible: Id = 1

// No layer or scope, or a scope's root or limit that isn't given. An optional Id would say the
// same, but each rule has several of these, and a large stylesheet would take a tenth more memory.
pub const absent: Id = 2

pub type Term =
  | empty_bag
  | impossible
  | absent
  | copies(item: Id, count: Size)           // A bag whose items are all the same.
  | split(zeros: Id, ones: Id, size: Size)  // Any other bag, divided by one bit of its items' Ids.
  | set(pieces: List<Id>)                   // In the order of their ranges.
  | piece(items: List<Id>)                  // A set's items in one range, in order.
  | class(Text)
  | member(family: Text)
  | word(Text)
  | ampersand  // An `&` that stands for one element: a scope's root, or the document's.
  | anchor     // The element that a `:has()` is asked of.
  | with_list(name: Text, selectors: Id)
  | relation(Combinator, left: Id)
  | layer(outer: Id, name: Text)
  | anonymous_layer(rule: Size)
  | scope(outer: Id, root: Id, limit: Id)

pub type Terms { ids: Map<Term, Id> }

pub fn Terms.new() -> Terms {
  reserved = [(Term.empty_bag, empty_bag), (Term.impossible, impossible), (Term.absent, absent)]
  Terms { ids: Map.of_pairs(reserved) }
}

pub fn Terms.id(edit self, term: Term) -> Id {
  next = @ids.size
  @ids.get_or_insert(term, next)
}

// A bag has items in no order, which may repeat. It's a tree that splits by bit 0 at its root, by
// bit 1 below that, and so on. So its items decide its shape, and adding one rebuilds just one
// path.
pub fn Terms.bag_with(edit self, bag: Id, take items: List<Id>) -> Id {
  added = @bag_of(edit items)
  @sum(bag, added)
}

// Builds the tree from its leaves. Terms are never freed, so adding the items one at a time would
// leave a path behind for each.
fn Terms.bag_of(edit self, edit items: [Id], bit: Size = 0) -> Id {
  require bit <= id_bits
  decreases id_bits - bit

  first = items.first() else return empty_bag
  if items.all(item => item == first) { return @id(:copies(first, items.size)) }

  var middle = 0
  for at in 0..items.size {
    items.swap(at, middle)
    if not has_bit(items[middle], bit) { middle += 1 }
  }

  zeros = @bag_of(edit items[..middle], bit + 1)
  ones = @bag_of(edit items[middle..], bit + 1)
  @id(:split(zeros, ones, items.size))
}

// Returns one Id for the same items, in any order and however often they repeat.
pub fn Terms.set_of(edit self, take items: List<Id>) -> Id {
  items.sort()
  items.dedup()
  pieces = items.chunks_by(item => item / ids_per_piece).map(piece => @id(:piece(piece)))
  @id(:set(pieces))
}

// Adds `item` unless the bag has it already.
pub fn Terms.bag_with_unique(edit self, bag: Id, item: Id) -> Id {
  if @has(bag, item) { bag } else { @bag_with(bag, [item]) }
}

pub fn Terms.size(self, bag: Id) -> Size {
  match @ids.key_at(bag) {
    :copies(_, size) | :split(_, _, size) => size
    else => 0
  }
}

// Returns the bag that has all that's in both. The work depends on the smaller one.
pub fn Terms.sum(edit self, first: Id, second: Id, bit: Size = 0) -> Id {
  require bit <= id_bits
  decreases id_bits - bit

  if first == empty_bag { return second }
  if second == empty_bag { return first }
  if @ids.key_at(first) is :copies(item, count)
      and @ids.key_at(second) is :copies(other, other_count)
      and item == other {
    return @id(:copies(item, count + other_count))
  }

  (first_halves, second_halves) = (@halves(first, bit), @halves(second, bit))
  zeros = @sum(first_halves.0, second_halves.0, bit + 1)
  ones = @sum(first_halves.1, second_halves.1, bit + 1)
  @id(:split(zeros, ones, @size(first) + @size(second)))
}

fn Terms.halves(self, bag: Id, bit: Size) -> (Id, Id) {
  match @ids.key_at(bag) {
    :split(zeros, ones, _) => (zeros, ones)
    :copies(item, _) => if has_bit(item, bit) { (empty_bag, bag) } else { (bag, empty_bag) }
    else => panic("it's a bag, and isn't empty")
  }
}

fn Terms.has(self, bag: Id, item: Id, bit: Size = 0) -> Bool {
  require bit <= id_bits
  decreases id_bits - bit

  match @ids.key_at(bag) {
    :split(zeros, ones, _) => @has(if has_bit(item, bit) { ones } else { zeros }, item, bit + 1)
    :copies(other, _) => other == item
    else => false
  }
}

fn has_bit(item: Id, bit: Size) -> Bool { (item >> bit) & 1 == 1 }
