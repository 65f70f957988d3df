import random

test "after any removals, it has just the nodes that a new search would reach" (seed: u32) {
  var rng = random.new(seed), links = List<(Int, Int)>()
  size = rng.between(1, 40)
  for _ in 0..rng.below(4 * size) { links.push((rng.below(size), rng.below(size))) }
  edges = Graph.from_edges(size, links) else panic("the links are in range")

  var reach = Reach(edges, 0), removed = Set<Int>()
  everyone = List.filled_by(size, node => node)
  for _ in 0..10 {
    before = everyone.filter(node => reach.has(node))
    leaving = rng.sample(everyone, min(size, rng.below(3)))
    removed.extend(leaving)
    cut_off = reach.remove(leaving)

    is_reached =
      edges.reached_along([0], (from, to) => not removed.has(from) and not removed.has(to))
    after = everyone.filter(node => is_reached[node] and not removed.has(node))
    expect everyone.filter(node => reach.has(node)) == after
    expect cut_off.sorted() == before.filter(node => not after.has(node) and not leaving.has(node))
  }
}
