// Decides which selectors are identical, and under the same conditions, once a table is applied.

import ./renames { Table }
import ./selectors { Selector, Selectors, Simple }
import ./stylesheet { Rule }
import ./terms { Chain, Id, Terms, nothing }

// What the at-rules around a rule add up to. `conditions` is a set, since all have to hold.
pub data Context { conditions: Id = nothing, layer: Id = nothing, scope: Id = nothing }

// Two selectors are identical, and under the same conditions, if they have the same Target.
pub data Target { context: Context, selector: Id }

// `selectors` has an Id for each of a style rule's own selectors, or one for a scope's root.
pub data Identity { context: Context, selectors: List<Id> }

// What `&` means in a rule's block. That's `:is(…)` of the rule's `selectors`. If there's only one,
// it's also the same as writing that one out, which lets `.a { &:hover {} }` meet `.a:hover {}`.
data Parent { selectors: Id, only: Chain? }

// A selector list in a pseudo-class's parentheses.
data Argument { selectors: Id = nothing, mentions_parent: Bool = false }

type Resolver { renames: read Table, terms: Terms }

// Returns an Identity for each rule. Ids from different calls can't be compared.
pub fn identify(rules: [Rule], renames: Table) -> List<Identity> {
  var resolver = Resolver { renames, terms: Terms() }
  var identities = List<Identity>(), parents = List<Parent?>()
  for index, rule in rules {
    outer = rule.parent.map(at => identities[at].context) else Context {}
    parent = if rule.parent is some(at) { parents[at] } else { none }
    chains: List<Chain> = match rule.prelude {
      :style(list) => resolver.chains(list, parent)
      :scope(_, _) => [resolver.scope_root()]
      :condition(_) | :layer(_) | :anonymous_layer => []
    }

    context = resolver.context_inside(rule, index, outer, parent)
    identities.push(Identity { context, selectors: resolver.ids(chains) })
    parents.push(if chains.is_empty() { parent } else { resolver.as_parent(chains) })
  }

  identities
}

fn Resolver.context_inside(
  edit self,
  rule: Rule,
  index: Size,
  outer: Context,
  parent: Parent?,
) -> Context {
  var context = outer
  match rule.prelude {
    :style(_) => {}
    :condition(text) => {
      condition = @terms.id(:word(text))
      context.conditions = @terms.set_with(outer.conditions, condition)
    }
    :layer(names) => {
      for name in names { context.layer = @terms.id(:layer(context.layer, name)) }
    }
    :anonymous_layer => context.layer = @terms.id(:anonymous_layer(index))
    :scope(root, limit) => {
      roots = @boundary(root, parent) else parent?.selectors else nothing
      limits = @boundary(limit, none) else nothing
      context.scope = @terms.id(:scope(outer.scope, roots, limits))
    }
  }

  context
}

fn Resolver.boundary(edit self, list: Selectors?, parent: Parent?) -> Id? {
  chains = @chains(try list, parent)
  @set_of(chains)
}

fn Resolver.scope_root(edit self) -> Chain {
  root = @simple(:parent, [], none)
  Chain { left: nothing, combinator: :descendant, simples: @terms.set_of([root]) }
}

fn Resolver.as_parent(edit self, chains: [Chain]) -> Parent {
  // `&` never matches a pseudo-element, so one can't be written out in its place.
  is_one_element = chains.all(chain => chain == chains[0] and chain.combinator != :pseudo_element)
  only = if is_one_element { chains[0] } else { none }
  Parent { selectors: @set_of(chains), only }
}

// Resolves a rule's selectors, from the innermost argument outward.
fn Resolver.chains(edit self, parsed: Selectors, parent: Parent?) -> List<Chain> {
  var arguments = List.filled(parsed.lists.size, Argument {})
  for at in reverse 1..parsed.lists.size {
    list = parsed.lists[at]
    chains = list.map(selector => @chain(selector, arguments, parent, is_outermost: false))
    has_parent = list.any(selector => mentions_parent(selector, arguments))
    arguments[at] = Argument { selectors: @set_of(chains), mentions_parent: has_parent }
  }

  parsed.lists[0].map(selector => @chain(selector, arguments, parent, is_outermost: true))
}

fn Resolver.chain(
  edit self,
  selector: Selector,
  arguments: [Argument],
  parent: Parent?,
  is_outermost: Bool,
) -> Chain {
  var compounds = copy selector.compounds
  is_relative = compounds[0].combinator != :descendant or not mentions_parent(selector, arguments)
  if is_outermost and parent is not none and is_relative {
    compounds.insert(0, selectors.Compound { combinator: :descendant, simples: [:parent] })
  }

  var done: Chain? = none
  for edit compound in compounds {
    left = if done is some(chain) { @terms.id(:selector(chain)) } else { nothing }
    var chain = Chain { left, combinator: compound.combinator, simples: nothing }

    // A parent such as `.a .b` can only be written out at the start: `.x &` isn't `.x .a .b`.
    if parent?.only is some(only) and compound.simples.find(:parent) is some(at) {
      is_start = is_outermost and done is none
      if is_start or only.left == nothing {
        chain = if is_start { only } else { Chain { ..chain, simples: only.simples } }
        _ = compound.simples.remove(at)
      }
    }

    simples = compound.simples.map(simple => @simple(simple, arguments, parent))
    done = Chain { ..chain, simples: @terms.bag_with(chain.simples, simples) }
  }

  done else panic("a selector has at least one compound")
}

fn Resolver.simple(edit self, simple: Simple, arguments: [Argument], parent: Parent?) -> Id {
  term: terms.Term = match simple {
    :class(name) => :class(@renames.new_name(name) else name)
    :parent => if parent is some(outer) { :with_list(":is", outer.selectors) } else { :word("&") }
    :with_list(name, list) => :with_list(name, arguments[list].selectors)
    :other(text) => :word(text)
  }

  @terms.id(term)
}

fn mentions_parent(selector: Selector, arguments: [Argument]) -> Bool {
  selector.compounds.any(compound => compound.simples.any(simple => {
    simple is :parent or (simple is :with_list(_, list) and arguments[list].mentions_parent)
  }))
}

fn Resolver.ids(edit self, chains: [Chain]) -> List<Id> {
  chains.map(chain => @terms.id(:selector(chain)))
}

fn Resolver.set_of(edit self, chains: [Chain]) -> Id {
  ids = @ids(chains)
  @terms.set_of(ids)
}
