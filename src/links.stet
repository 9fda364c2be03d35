// Finds which numbered nodes are connected, given the links between them. Wires, sheets and the
// whole board each reduce their question to this one.

import graph

// The most that graph.UnionFind can number.
pub const max_nodes = 1 << 32

pub data Link { a: Size, b: Size }

// No link leads into or out of this set of nodes.
spec fn is_island(nodes: SpecSet<Int>, links: [Link]) -> Bool {
  every link in links { nodes.has(link.a) == nodes.has(link.b) }
}

// Returns a root for each node. Two nodes have the same root if a chain of links connects them.
pub fn roots(node_count: Size, links: [Link]) -> List<Size> {
  require node_count <= max_nodes
  require links.all(link => link.a < node_count and link.b < node_count)
  claim result.size == node_count and every root in result { root < node_count }

  // No connection is lost.
  claim every link in links { result[link.a] == result[link.b] }

  // No connection is made up: a node's root is never across a gap that no link bridges.
  claim every nodes: SpecSet<Int> {
    if is_island(nodes, links) {
      every node, root in result { nodes.has(node) == nodes.has(root) }
    }
  }

  var sets = graph.UnionFind.new()
  for done, link in links {
    invariant every earlier in links[..done] {
      sets.smallest_in_set(earlier.a) == sets.smallest_in_set(earlier.b)
    }

    invariant every nodes: SpecSet<Int> {
      if is_island(nodes, links) {
        every node in 0..node_count { nodes.has(node) == nodes.has(sets.smallest_in_set(node)) }
      }
    }

    _ = sets.union(link.a, link.b)
  }

  sets.labels(node_count)
}

// The same promise as `roots` makes, for callers that describe an island by a test.
pub proof fn islands_stay_apart(node_count: Size, links: [Link], is_inside: fn(Int) -> Bool) {
  require node_count <= max_nodes
  require every link in links { link.a < node_count and link.b < node_count }
  require every link in links { is_inside(link.a) == is_inside(link.b) }
  claim if roots(node_count, links) returns found {
    every node, root in found { is_inside(node) == is_inside(root) }
  }

  island = SpecSet.of(range_list(0, node_count).filter(node => is_inside(node)))
  prove every node in 0..node_count { island.has(node) == is_inside(node) }
  prove is_island(island, links)
}
