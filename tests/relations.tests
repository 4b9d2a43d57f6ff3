// Builds selectors that relate an element to others in every direction, in `:has()` too, and works
// out what each matches in a document. Those that the library calls identical have to match alike.

import /src/renames { Table }
import ./elements { Elements, both, first_mismatch, identities }

// Its parent and its previous sibling come before it.
data Element { parent: Size?, previous: Size?, has_class: Bool }

// It has each tree of four elements, with each choice of which are `.a`.
const document = all_trees()

fn all_trees() -> List<Element> {
  var found = List<Element>()
  for parents in [[0, 0, 0], [0, 0, 2], [0, 1, 0], [0, 1, 1], [0, 1, 2]] {
    for classes in 0..16 {
      root = found.size
      found.push(Element { parent: none, previous: none, has_class: classes & 1 == 1 })
      for at, offset in parents {
        parent: Size = root + offset
        previous = found.find_last_where(element => element.parent == parent)
        found.push(Element { parent, previous, has_class: (classes >> (at + 1)) & 1 == 1 })
      }
    }
  }

  found
}

table Combinator | written: Str | is_sibling: Bool | repeats: Bool {
  descendant     | " "          | false            | true
  child          | ">"          | false            | false
  next           | "+"          | true             | false
  later          | "~"          | true             | true
}

fn Combinator.step(self, element: Element) -> Size? {
  if @is_sibling { element.previous } else { element.parent }
}

// The elements on the right of the combinator, if `set` is on its left.
fn Combinator.right_of(self, set: Elements) -> Elements {
  var found = Elements()
  for element in document {
    found.push(@step(element) is some(left) and (set[left] or (@repeats and found[left])))
  }

  found
}

// The reverse.
fn Combinator.left_of(self, set: Elements) -> Elements {
  var found = List.filled(document.size, false)
  for at, element in reverse document {
    if @step(element) is some(left) and (set[at] or (@repeats and found[at])) { found[left] = true }
  }

  found
}

data Sample { written: Text, matches: Elements }

// Each way to put a combinator between one of `lefts` and one of `rights`, inside `:is()`.
fn related(lefts: [Sample], rights: [Sample]) -> List<Sample> {
  lefts.flat_map(left => rights.flat_map(right => Combinator.all.map(it => Sample {
    written: ":is({left.written}{it.written}{right.written})",
    matches: both(it.right_of(left.matches), right.matches),
  })))
}

// Each way to begin one of `rests` with a combinator. It matches the elements that have that.
fn relative(rests: [Sample]) -> List<Sample> {
  rests.flat_map(rest => Combinator.all.map(it => Sample {
    written: it.written + rest.written,
    matches: it.left_of(rest.matches),
  }))
}

// Each of `firsts`, with each of `seconds` written after it. Both have to hold of one element.
fn joined(firsts: [Sample], seconds: [Sample]) -> List<Sample> {
  firsts.flat_map(first => seconds.map(second => Sample {
    written: first.written + second.written,
    matches: both(first.matches, second.matches),
  }))
}

fn samples() -> List<Sample> {
  star: List<Sample> = [Sample { written: "*", matches: document.map(_ => true) }]
  plain = star + [Sample { written: ".a", matches: document.map(element => element.has_class) }]
  bare = related(star, star)
  compounds = plain + related(plain, plain) + related(bare, star) + joined(bare, bare)
  arguments = relative(compounds + joined(plain + bare, relative(plain + bare)))
  having = arguments.map(it => Sample { ..it, written: ":has({it.written})" })
  compounds + related(compounds, plain + bare) + having
}

test "identical selectors match the same elements, whatever they ask of their relatives" {
  all = samples()
  rules = all.map(sample => sample.written + `{ top: 0 }`)
  matches = all.map(sample => sample.matches)
  expect first_mismatch(rules, identities(rules, Table.empty()), matches) == none
}
