// Joins the steps that a level takes through each triangle into chains.

// An edge that a level crosses, by the positions of its sites. A reading that equals the level
// counts as above it, so a line that enters a triangle always has exactly one way out.
pub data Edge { below: Size, above: Size }

// The edges that one line crosses, in order. A loop ends by repeating its first edge.
pub type Chain = List<Edge>

// `exits` leads from the edge by which the level enters a triangle to the one by which it leaves.
// An outline is joined in the same way, with steps from each of its sides to the next.
pub fn join<E: Key + Plain>(take exits: Map<E, E>) -> List<List<E>> {
  spec steps = old exits

  claim every chain in result { is_path(chain, steps) and is_whole(chain, steps) }
  claim every entry, _ in steps {
    any chain in result { goes_on_from(chain, entry) }
  }

  claim result.sum(chain => chain.size - 1) == steps.size

  starts = starts_of(exits)
  var chains = List<List<E>>()
  for index, start in starts {
    invariant is_part(exits, steps) and keeps_chains_whole(exits, steps)
    invariant every i in 0..index { not exits.has(starts[i]) }
    invariant every entry, _ in steps {
      exits.has(entry) or any chain in chains { goes_on_from(chain, entry) }
    }

    invariant chains.sum(chain => chain.size - 1) + exits.size == steps.size

    if not exits.has(start) { continue }
    prove never_merges(exits)
    spec before = exits
    prove if is_led_to(start, steps) { are_loops(before) } by {
      prove every entry, _ in before { not starts[..index].has(entry) }
      only_loops_are_left(before, steps)
    }

    chain = follow(edit exits, start)
    proof leaves_chains_whole(chain, before, exits, steps)
    chains.push(chain)
  }

  prove every entry, _ in steps { not exits.has(entry) }
  prove exits.size == 0
  chains
}

// An open chain has to be followed from its start, which is an edge that no triangle is left by. So
// those come first. Once their chains are gone, the rest are loops, which can start anywhere.
fn starts_of<E: Key + Plain>(exits: Map<E, E>) -> List<E> {
  claim never_merges(exits)
  claim every entry, _ in exits { result.has(entry) }
  claim every i, start in result {
    if is_led_to(start, exits) {
      every entry, _ in exits { is_led_to(entry, exits) or result[..i].has(entry) }
    }
  }

  led_to = Set.of(exits.values())
  if led_to.size != exits.size { panic("no two triangles are left by the same edge") }
  prove every edge: E { led_to.has(edge) == is_led_to(edge, exits) }

  entries = exits.keys()
  entries.filter(edge => not led_to.has(edge)) + entries
}

// Follows a chain from an edge until it ends or closes, and removes its steps from `exits`.
fn follow<E: Key + Plain>(edit exits: Map<E, E>, start: E) -> List<E> {
  proved require exits.has(start) and never_merges(exits)

  claim is_path(result, old exits) and result[0] == start
  claim result[result.size - 1] == start or not (old exits).has(result[result.size - 1])
  claim is_part(exits, old exits) and not exits.has(start)
  claim exits.size + result.size - 1 == old exits.size
  claim every entry, _ in old exits { exits.has(entry) or goes_on_from(result, entry) }
  claim cuts_only_at_start(result, old exits, exits)

  var chain = [start].list(), edge = start
  while exits.swap_remove(edge) is some(next) {
    invariant chain.size >= 1 and chain[0] == start and chain[chain.size - 1] == edge
    invariant is_part(exits, old exits) and exits.has(start) == (chain.size == 1)
    invariant edge == start or exits.has(edge) or not (old exits).has(edge)
    invariant every entry, exit in old exits {
      if (old exits).has(exit) {
        exits.has(entry)
          == if exit == edge { chain.size == 1 } else { exit == start or exits.has(exit) }
      }
    }

    decreases exits.size

    edge = next
    chain.push(edge)
  }

  chain
}

// The rest is for the claims.

pub spec fn is_path<E: Key + Plain>(chain: [E], steps: Map<E, E>) -> Bool {
  chain.size >= 2 and every i in 1..chain.size { steps.get(chain[i - 1]) == chain[i] }
}

// Whether the chain closes, or else can't be made longer at either end.
pub spec fn is_whole<E: Key + Plain>(chain: [E], steps: Map<E, E>) -> Bool {
  chain.first() is some(first)
    and chain.last() is some(last)
    and (first == last or not (is_led_to(first, steps) or steps.has(last)))
}

pub spec fn goes_on_from<E: Key + Plain>(chain: [E], edge: E) -> Bool {
  any i in 0..chain.size - 1 { chain[i] == edge }
}

pub spec fn is_led_to<E: Key + Plain>(edge: E, steps: Map<E, E>) -> Bool {
  any _, exit in steps { exit == edge }
}

spec fn never_merges<E: Key + Plain>(steps: Map<E, E>) -> Bool {
  every a, exit in steps {
    every b, other_exit in steps { a == b or exit != other_exit }
  }
}

spec fn is_part<E: Key + Plain>(rest: Map<E, E>, steps: Map<E, E>) -> Bool {
  every entry, exit in rest { steps.get(entry) == exit }
}

// Whether the rest has all of each chain or none of it.
spec fn keeps_chains_whole<E: Key + Plain>(rest: Map<E, E>, steps: Map<E, E>) -> Bool {
  every entry, exit in steps {
    if steps.has(exit) { rest.has(entry) == rest.has(exit) }
  }
}

// Whether two steps in a row are both kept or both removed, unless the chain starts between them.
spec fn cuts_only_at_start<E: Key + Plain>(
  chain: [E],
  before: Map<E, E>,
  after: Map<E, E>,
) -> Bool {
  chain.size > 0 and every entry, exit in before {
    if before.has(exit) {
      after.has(entry)
        == if exit == chain[0] { chain[chain.size - 1] != exit } else { after.has(exit) }
    }
  }
}

spec fn are_loops<E: Key + Plain>(steps: Map<E, E>) -> Bool {
  every _, exit in steps { steps.has(exit) }
}

// There are as many exits as entries, so if no chain has a start, none has an end.
proof fn only_loops_are_left<E: Key + Plain>(rest: Map<E, E>, steps: Map<E, E>) {
  require is_part(rest, steps), keeps_chains_whole(rest, steps)
  require every entry, _ in rest { is_led_to(entry, steps) }

  claim are_loops(rest)

  pigeonhole(rest.keys(), edge => edge, rest.values())
}

proof fn leaves_chains_whole<E: Key + Plain>(
  chain: [E],
  before: Map<E, E>,
  after: Map<E, E>,
  steps: Map<E, E>,
) {
  require is_part(before, steps), keeps_chains_whole(before, steps)
  require is_path(chain, before), is_part(after, before), not after.has(chain[0])
  require chain[chain.size - 1] == chain[0] or not before.has(chain[chain.size - 1])
  require cuts_only_at_start(chain, before, after)
  require if is_led_to(chain[0], steps) { are_loops(before) }

  claim is_whole(chain, steps) and keeps_chains_whole(after, steps)

  spec last = chain[chain.size - 1]
  prove before.get(chain[chain.size - 2]) == last
  prove if is_led_to(chain[0], steps) { last == chain[0] }
  prove every entry, exit in steps {
    if steps.has(exit) { after.has(entry) == after.has(exit) }
  } by {
    cases before.has(entry)
  }
}
