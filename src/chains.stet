// Joins steps, each from one item to the next, into chains. A contour line steps from one edge of a
// triangle to another, and an outline steps from one side on the border to the next.

// No two steps may lead to the same item. A loop ends by repeating its first item.
pub fn join<T: Key + Plain>(take steps: Map<T, T>) -> List<List<T>> {
  spec given = old steps

  claim every chain in result { is_path(chain, given) and is_whole(chain, given) }
  claim every from, _ in given {
    any chain in result { goes_on_from(chain, from) }
  }

  claim result.sum(chain => chain.size - 1) == given.size

  starts = starts_of(steps)
  var chains = List<List<T>>()
  for index, start in starts {
    invariant is_part(steps, given) and keeps_chains_whole(steps, given)
    invariant every i in 0..index { not steps.has(starts[i]) }
    invariant every from, _ in given {
      steps.has(from) or any chain in chains { goes_on_from(chain, from) }
    }

    invariant chains.sum(chain => chain.size - 1) + steps.size == given.size

    if not steps.has(start) { continue }
    prove never_merges(steps)
    spec before = steps
    prove if is_led_to(start, given) { are_loops(before) } by {
      prove every from, _ in before { not starts[..index].has(from) }
      only_loops_are_left(before, given)
    }

    chain = follow(edit steps, start)
    proof leaves_chains_whole(chain, before, steps, given)
    chains.push(chain)
  }

  prove every from, _ in given { not steps.has(from) }
  prove steps.size == 0
  chains
}

// An open chain has to be followed from its start, which is an item that no step leads to. So
// those come first. Once their chains are gone, the rest are loops, which can start anywhere.
fn starts_of<T: Key + Plain>(steps: Map<T, T>) -> List<T> {
  claim never_merges(steps)
  claim every from, _ in steps { result.has(from) }
  claim every i, start in result {
    if is_led_to(start, steps) {
      every from, _ in steps { is_led_to(from, steps) or result[..i].has(from) }
    }
  }

  led_to = Set.of(steps.values())
  if led_to.size != steps.size { panic("no two steps lead to the same item") }
  prove every item: T { led_to.has(item) == is_led_to(item, steps) }

  items = steps.keys()
  items.filter(item => not led_to.has(item)) + items
}

// Follows a chain from an item until it ends or closes, and removes the steps that it takes.
fn follow<T: Key + Plain>(edit steps: Map<T, T>, start: T) -> List<T> {
  proved require steps.has(start) and never_merges(steps)

  claim is_path(result, old steps) and result[0] == start
  claim result[result.size - 1] == start or not (old steps).has(result[result.size - 1])
  claim is_part(steps, old steps) and not steps.has(start)
  claim steps.size + result.size - 1 == old steps.size
  claim every from, _ in old steps { steps.has(from) or goes_on_from(result, from) }
  claim breaks_only_at_start(result, old steps, steps)

  var chain = [start].list(), item = start
  while steps.swap_remove(item) is some(next) {
    invariant chain.size >= 1 and chain[0] == start and chain[chain.size - 1] == item
    invariant is_part(steps, old steps) and steps.has(start) == (chain.size == 1)
    invariant item == start or steps.has(item) or not (old steps).has(item)
    invariant every from, to in old steps {
      if (old steps).has(to) {
        steps.has(from) == if to == item { chain.size == 1 } else { to == start or steps.has(to) }
      }
    }

    decreases steps.size

    item = next
    chain.push(item)
  }

  chain
}

// The rest is for the claims.

pub spec fn is_path<T: Key + Plain>(chain: [T], steps: Map<T, T>) -> Bool {
  chain.size >= 2 and every i in 1..chain.size { steps.get(chain[i - 1]) == chain[i] }
}

// Whether the chain closes, or else can't be made longer at either end.
pub spec fn is_whole<T: Key + Plain>(chain: [T], steps: Map<T, T>) -> Bool {
  chain.first() is some(first)
    and chain.last() is some(last)
    and (first == last or not (is_led_to(first, steps) or steps.has(last)))
}

pub spec fn goes_on_from<T: Key + Plain>(chain: [T], item: T) -> Bool {
  any i in 0..chain.size - 1 { chain[i] == item }
}

pub spec fn is_led_to<T: Key + Plain>(item: T, steps: Map<T, T>) -> Bool {
  any _, to in steps { to == item }
}

spec fn never_merges<T: Key + Plain>(steps: Map<T, T>) -> Bool {
  every from, to in steps {
    every other_from, other_to in steps { from == other_from or to != other_to }
  }
}

spec fn is_part<T: Key + Plain>(rest: Map<T, T>, steps: Map<T, T>) -> Bool {
  every from, to in rest { steps.get(from) == to }
}

// Whether the rest has all of each chain or none of it.
spec fn keeps_chains_whole<T: Key + Plain>(rest: Map<T, T>, steps: Map<T, T>) -> Bool {
  every from, to in steps {
    if steps.has(to) { rest.has(from) == rest.has(to) }
  }
}

// Whether two steps in a row are both kept or both removed, unless the chain starts between them.
spec fn breaks_only_at_start<T: Key + Plain>(
  chain: [T],
  before: Map<T, T>,
  after: Map<T, T>,
) -> Bool {
  chain.size > 0 and every from, to in before {
    if before.has(to) {
      after.has(from) == if to == chain[0] { chain[chain.size - 1] != to } else { after.has(to) }
    }
  }
}

spec fn are_loops<T: Key + Plain>(steps: Map<T, T>) -> Bool {
  every _, to in steps { steps.has(to) }
}

// The steps lead to as many items as they lead from, so if no chain has a start, none has an end.
proof fn only_loops_are_left<T: Key + Plain>(rest: Map<T, T>, steps: Map<T, T>) {
  require is_part(rest, steps), keeps_chains_whole(rest, steps)
  require every from, _ in rest { is_led_to(from, steps) }

  claim are_loops(rest)

  pigeonhole(rest.keys(), item => item, rest.values())
}

proof fn leaves_chains_whole<T: Key + Plain>(
  chain: [T],
  before: Map<T, T>,
  after: Map<T, T>,
  steps: Map<T, T>,
) {
  require is_part(before, steps), keeps_chains_whole(before, steps)
  require is_path(chain, before), is_part(after, before), not after.has(chain[0])
  require chain[chain.size - 1] == chain[0] or not before.has(chain[chain.size - 1])
  require breaks_only_at_start(chain, before, after)
  require if is_led_to(chain[0], steps) { are_loops(before) }

  claim is_whole(chain, steps) and keeps_chains_whole(after, steps)

  spec last = chain[chain.size - 1]
  prove before.get(chain[chain.size - 2]) == last
  prove if is_led_to(chain[0], steps) { last == chain[0] }
  prove every from, to in steps {
    if steps.has(to) { after.has(from) == after.has(to) }
  } by {
    cases before.has(from)
  }
}
