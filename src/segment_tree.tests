test "a span leads to its own leaves, and to no others" {
  (before, leaf_count) = (each(0, 3), each(1..20))
  tree = SegmentTree { first_node: before, leaf_count }
  for first in 0..leaf_count {
    for last in first..leaf_count {
      var edges = Graph.filled_by(before, (_, _) => {})
      tree.add_to(edit edges, (_, _) => {})
      tree.add_span(edit edges, Span { first, last })
      edges.end_node()
      expect edges.reached([tree.end()])[tree.first_leaf()..tree.end()]
        == List.filled_by(leaf_count, at => first <= at <= last)
    }
  }
}
