type Item = Int where 0 <= it < 40
type Items = List<Item> where it.size <= 12

fn bag_of(edit terms: Terms, items: [Item]) -> Id {
  terms.bag_with(empty_bag, items.map(item => Id(item)))
}

test "bags are equal just if they have the same items, as often" (first: Items, second: Items) {
  var terms = Terms()
  (one, other) = (bag_of(edit terms, first), bag_of(edit terms, second))
  expect (one == other) == (first.sorted() == second.sorted())
  expect terms.size(one) == first.size
  expect terms.sum(one, other) == bag_of(edit terms, (first + second).sorted())
  for at in 0..first.size {
    expect bag_of(edit terms, first[..at] + first[at + 1..]) != one
    expect bag_of(edit terms, first[at..] + first[..at]) == one
  }
}

test "adding only the items that are new gives the bag that has each once" (items: Items) {
  var terms = Terms(), bag = empty_bag
  for item in items { bag = terms.bag_with_unique(bag, item) }
  expect bag == bag_of(edit terms, Set.of(items).keys().sorted())
}

test "sets are equal just if they have the same items" (first: Items, second: Items) {
  // The wider spacings put the items in several pieces.
  spacing = each(1, 64, 300)
  (ids, others) = (first.map(it => Id(it * spacing)), second.map(it => Id(it * spacing)))
  var terms = Terms()
  set = terms.set_of(ids)
  expect (set == terms.set_of(others)) == (Set.of(ids) == Set.of(others))
  for at, id in ids {
    expect terms.set_of(ids[at..] + ids) == set
    expect terms.set_of(ids.filter(other => other != id)) != set
  }
}
