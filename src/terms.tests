type Item = Int where 0 <= it < 40
type Items = List<Item> where it.size <= 12

fn bag_of(edit terms: Terms, items: [Item]) -> Id {
  terms.bag_with(nothing, items.map(item => Id(item)))
}

test "bags are equal just if they have the same items, as often" (first: Items, second: Items) {
  var terms = Terms()
  (one, other) = (bag_of(edit terms, first), bag_of(edit terms, second))
  expect (one == other) == (first.sorted() == second.sorted())
  expect terms.size(one) == first.size
  expect terms.sum(one, other) == bag_of(edit terms, (first + second).sorted())
  for at in 0..first.size {
    expect bag_of(edit terms, first[..at] + first[at + 1..]) != one
    expect bag_of(edit terms, first[at..] + first[..at]) == one
  }
}

test "a set is the bag that has each item once" (items: Items) {
  var terms = Terms(), set = nothing
  for item in items { set = terms.set_with(set, item) }
  expect set == bag_of(edit terms, Set.of(items).keys().sorted())
  expect set == terms.set_of(items.map(item => Id(item)))
}
