// Lets a graph lead to a whole span of cells by a few edges. An edge from each formula to each cell
// of its ranges would be quadratic for SUM(B$2:B2) copied down.
import graph { Graph }
import ./grid { Span }

// The tree takes up 2n of a graph's nodes, from `first_node` on. Counting from there, node i leads
// to 2i and 2i+1, and the n leaves are n..2n. Node 0 is unused.
pub data SegmentTree { first_node: Int = 0, leaf_count: Size }

pub fn SegmentTree.first_leaf(self) -> Int { @first_node + @leaf_count }

// The first node after the tree's.
pub fn SegmentTree.end(self) -> Int { @first_leaf() + @leaf_count }

// Adds the tree to a graph that has just the nodes before it. `add_edges` adds those of a leaf,
// given its position among the leaves.
pub fn SegmentTree.add_to(self, edit edges: Graph, add_edges: fn(edit Graph, Int)) {
  require edges.node_count == @first_node

  for node in 0..2 * @leaf_count {
    if node >= @leaf_count {
      add_edges(edit edges, node - @leaf_count)
    } else if node > 0 {
      edges.add_all([@first_node + 2 * node, @first_node + 2 * node + 1])
    }

    edges.end_node()
  }
}

// Has the node that's being built lead to the leaves at these positions, and to no others.
pub fn SegmentTree.add_span(self, edit edges: Graph, span: Span) {
  var start = @leaf_count + span.first, end = @leaf_count + span.last + 1
  while start < end {
    if start % 2 == 1 { edges.add(@first_node + start) }
    if end % 2 == 1 { edges.add(@first_node + end - 1) }
    start = (start + 1) / 2
    end /= 2
  }
}
