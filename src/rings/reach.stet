// Which nodes of a graph a root leads to, as nodes are removed. Each remembers the way that it was
// reached, so only those whose way is broken have to be looked at again.
import graph { Graph }

type Way = via(Int) | unknown | lost

// `work` counts the edges and nodes that have been looked at.
pub type Reach { edges: Graph, reversed: Graph, ways: List<Way>, pub readonly work: Int = 0 }

pub fn Reach.new(take edges: Graph, root: Int) -> Reach {
  var reach = Reach {
    ways: List.filled(edges.node_count, :unknown),
    reversed: edges.reversed(),
    edges,
  }

  reach.ways[root] = :via(root)
  reach.spread([root])
  for edit way in reach.ways {
    if way is :unknown { way = :lost }
  }

  reach
}

pub fn Reach.has(self, node: Int) -> Bool { @ways[node] is :via(_) }

// Returns the other nodes that the root no longer leads to.
pub fn Reach.remove(edit self, nodes: [Int]) -> List<Int> {
  for node in nodes { @ways[node] = :lost }

  var stranded = List<Int>(), to_visit: List<Int> = nodes
  while to_visit.pop() is some(node) {
    @work += 1 + @edges.successors(node).size
    for next in @edges.successors(node) {
      if @ways[next] == :via(node) {
        @ways[next] = :unknown
        stranded.push(next)
        to_visit.push(next)
      }
    }
  }

  var rescued = List<Int>()
  for node in stranded {
    @work += 1 + @reversed.successors(node).size
    previous = @reversed.successors(node).first_where(other => @has(other)) else continue
    @ways[node] = :via(previous)
    rescued.push(node)
  }

  @spread(rescued)
  stranded.retain(node => not @has(node))
  for node in stranded { @ways[node] = :lost }
  stranded
}

// This goes breadth first, since a short way is less likely to be broken.
fn Reach.spread(edit self, take queue: List<Int>) {
  var done = 0
  while queue.get(done) is some(node) {
    done += 1
    @work += 1 + @edges.successors(node).size
    for next in @edges.successors(node) {
      if @ways[next] is :unknown {
        @ways[next] = :via(node)
        queue.push(next)
      }
    }
  }
}
