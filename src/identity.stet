// Decides which selectors are identical, and under the same conditions, once a table is applied.

import ./renames { Table }
import ./selectors { Selector, Selectors, Simple }
import ./stylesheet { Rule }
import ./terms { Id, Term, Terms, absent, empty_bag, impossible }

// What the at-rules around a rule add up to. All conditions have to hold, so they're a bag that has
// each just once.
pub data Context { conditions: Id = empty_bag, layer: Id = absent, scope: Id = absent }

// Two selectors are identical, and under the same conditions, if they have the same Target.
pub data Target { context: Context, selector: Id }

// `selectors` has an Id for each of a style rule's own selectors, or one for a scope's root.
pub data Identity { context: Context, selectors: List<Id> }

// A selector list, as `&` or a pseudo-class's argument stands for it. If its selectors are all the
// same, `:is(…)` of them is just that one, which lets `.a { &:hover {} }` meet `.a:hover {}`.
data Choice { selectors: Id, only: Id? }

// A list that matches no element.
const no_choice = Choice { selectors: impossible, only: none }

// A selector list in a pseudo-class's parentheses.
data Argument { choice: Choice = no_choice, mentions_parent: Bool = false }

// Nested `&&` rules double a selector at each level. So if two selectors for one element both have
// more parts than this, which no real ones do, the second stays in its `:is(…)`.
const max_joined_parts = 64

// What `&` stands for. Inside a scope, that's its root, and not the rule around it.
type Parent = top_level | style_rule(Choice) | scope_root(Choice)

fn Parent.choice(self) -> Choice? {
  if self is :style_rule(choice) | :scope_root(choice) { choice } else { none }
}

// What a rule hands down to those inside it.
pub type Nest { pub readonly context: Context, parent: Parent }

pub fn Nest.top_level() -> Nest { Nest { context: Context {}, parent: :top_level } }

// How to read classes. The last two leave other families as written, and give the same Id for any
// member of theirs, so that one form serves for all of its members.
pub type Reading =
  | merged
  | written
  | form(family: Text)                // Every class of the family is the member.
  | only(family: Text, member: Text)  // Alternatives that need another member are set aside.

pub type Resolver { renames: read Table, terms: Terms }

pub fn Resolver.new(renames: Table) -> Resolver { Resolver { renames, terms: Terms() } }

// What the classes, the `&`s and the pseudo-classes' arguments stand for in one rule's selectors.
// `arguments` has an item for each of their lists.
data Bindings {
  renames: read Table,
  reading: read Reading,
  parent: Parent,
  arguments: List<Argument>,
}

// Returns an Identity for each rule. Ids from different calls can't be compared.
pub fn identify(rules: [Rule], renames: Table) -> List<Identity> {
  var resolver = Resolver(renames), identities = List<Identity>(), nests = List<Nest>()
  for index, rule in rules {
    outer = rule.parent.map(at => nests[at]) else Nest.top_level()
    (nest, selectors) = resolver.enter(rule, index, outer, :merged)
    nests.push(nest)
    identities.push(Identity { context: nest.context, selectors })
  }

  identities
}

// Returns what a rule hands down, and the selectors of its Identity.
pub fn Resolver.enter(
  edit self,
  rule: Rule,
  index: Size,
  outer: Nest,
  reading: Reading,
) -> (Nest, List<Id>) {
  var nest = outer, selectors = List<Id>()
  match rule.prelude {
    :style(parsed) => {
      selectors = @resolve(parsed, outer.parent, reading)
      nest.parent = :style_rule(@choice(parsed.lists[0], selectors))
    }
    :scope(root_list, limit_list) => {
      root = @lone(:ampersand)
      selectors.push(root)
      nest.parent = :scope_root(Choice { selectors: @terms.set_of([root]), only: root })
      implied_roots = outer.parent.choice()?.selectors else absent
      roots = @boundary(root_list, outer.parent, reading) else implied_roots
      limits = @boundary(limit_list, nest.parent, reading) else absent
      nest.context.scope = @terms.id(:scope(outer.context.scope, roots, limits))
    }
    :condition(text) => {
      condition = @terms.id(:word(text))
      nest.context.conditions = @terms.bag_with_unique(outer.context.conditions, condition)
    }
    :layer(names) => {
      for name in names {
        nest.context.layer = @terms.id(:layer(nest.context.layer, name))
      }
    }
    :anonymous_layer => nest.context.layer = @terms.id(:anonymous_layer(index))
  }

  (nest, selectors)
}

// `parsed` has just one selector.
pub fn Resolver.target(edit self, parsed: Selectors, outer: Nest, reading: Reading) -> Target {
  Target { context: outer.context, selector: @resolve(parsed, outer.parent, reading)[0] }
}

fn Resolver.boundary(edit self, list: Selectors?, parent: Parent, reading: Reading) -> Id? {
  parsed = try list
  ids = @resolve(parsed, parent, reading)
  @choice(parsed.lists[0], ids).selectors
}

// Returns the selector that asks just one thing of an element.
fn Resolver.lone(edit self, term: Term) -> Id {
  id = @terms.id(term)
  @terms.bag_with(empty_bag, [id])
}

// `ids` are those of the selectors in `list`. Neither `&` nor `:is(…)` matches a pseudo-element, so
// one can't be written out in their place.
fn Resolver.choice(edit self, list: [Selector], ids: [Id]) -> Choice {
  first = ids.find_where(id => id != impossible) else return no_choice
  possible = ids.filter(id => id != impossible)
  is_element = list[first].compounds.last()?.combinator != :pseudo_element
  only = if is_element and possible.all(id => id == ids[first]) { ids[first] } else { none }
  Choice { selectors: @terms.set_of(possible), only }
}

// Resolves a rule's selectors, from the innermost argument outward.
fn Resolver.resolve(edit self, parsed: Selectors, parent: Parent, reading: Reading) -> List<Id> {
  arguments = List.filled(parsed.lists.size, Argument {})
  var bindings = Bindings { renames: @renames, reading, parent, arguments }
  for at in reverse 1..parsed.lists.size {
    list = parsed.lists[at]
    ids = list.map(selector => {
      // What's on the left of a relative selector in `:has()` is one element, so it can't be `*`.
      start = if selector.is_relative { @lone(:anchor) } else { none }
      @selector(selector, start, bindings)
    })

    mentions_parent = list.any(selector => bindings.mentions_parent(selector))
    bindings.arguments[at] = Argument { choice: @choice(list, ids), mentions_parent }
  }

  parsed.lists[0].map(selector => {
    implies_parent = selector.is_relative
      and (selector.compounds[0].combinator != :descendant
        or not bindings.mentions_parent(selector))
    start = if implies_parent { @compound([:parent], bindings) } else { none }
    @selector(selector, start, bindings)
  })
}

// A selector is the bag of all that it asks of its last element. That's the last compound's simple
// selectors, and its relation to what's on the left. `start` is on the left of a relative selector.
fn Resolver.selector(edit self, selector: Selector, start: Id?, bindings: Bindings) -> Id {
  var done = start
  for compound in selector.compounds {
    var parts = @compound(compound.simples, bindings)
    if parts == impossible or done == impossible { return impossible }
    if done is some(left) {
      relation = @terms.id(:relation(compound.combinator, left))
      parts = @terms.bag_with(parts, [relation])
    }

    done = parts
  }

  done else panic("a selector has at least one compound")
}

fn Resolver.compound(edit self, simples: [Simple], bindings: Bindings) -> Id {
  var written_out = empty_bag, others = List<Id>()
  for simple in simples {
    if bindings.only_selector(simple) is some(parts)
        and min(@terms.size(parts), @terms.size(written_out)) <= max_joined_parts {
      written_out = @terms.sum(written_out, parts)
    } else {
      id = @terms.id(bindings.term(simple))
      if id == impossible { return impossible }
      others.push(id)
    }
  }

  @terms.bag_with(written_out, others)
}

// Returns the one selector that `simple` stands for, if it can be written out in its place.
fn Bindings.only_selector(self, simple: Simple) -> Id? {
  match simple {
    :parent => @parent.choice()?.only
    :with_list(name, list) if name == ":is" => @arguments[list].choice.only
    :class(_) | :scope | :with_list(_, _) | :other(_) => none
  }
}

fn Bindings.term(self, simple: Simple) -> Term {
  match simple {
    :class(name) => @class(name)
    :parent => if @parent.choice() is some(outer) { with_list(":is", outer) } else { :ampersand }
    :scope => :word(":scope")
    :with_list(name, list) => with_list(name, @arguments[list].choice)
    :other(text) => :word(text)
  }
}

fn with_list(name: Str, choice: Choice) -> Term {
  if choice.selectors == impossible { :impossible } else { :with_list(name, choice.selectors) }
}

fn Bindings.class(self, name: Str) -> Term {
  new_name = @renames.new_name(name) else name
  match @reading {
    :merged => :class(new_name)
    :only(family, member) if family == new_name and member != name => :impossible
    :form(family) | :only(family, _) if family == new_name => :member(family)
    :written | :form(_) | :only(_, _) => :class(name)
  }
}

// If the parent is a scope's root, `:scope` names it too, though it's more specific than `&`.
fn Bindings.mentions_parent(self, selector: Selector) -> Bool {
  selector.compounds.any(compound => compound.simples.any(simple => match simple {
    :parent => true
    :scope => @parent is :scope_root(_)
    :with_list(_, list) => @arguments[list].mentions_parent
    :class(_) | :other(_) => false
  }))
}
