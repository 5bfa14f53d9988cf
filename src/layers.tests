fn edges_of(pairs: [(Int, Int)]) -> List<Edge> { pairs.map(((from, to)) => Edge { from, to }) }

expect arrange(0, []).rows.is_empty()

test "an input sits just above the step that needs it" {
  expect assign_rows(4, edges_of([(0, 1), (1, 2), (3, 2), (1, 1)])) == [0, 1, 2, 1]
}

test "a ring is closed by the edge that may point up" {
  expect assign_rows(3, edges_of([(1, 2), (2, 0)]) + [Edge { from: 0, to: 1, may_point_up: true }])
    == [2, 0, 1]
}

test "a ring stays together above a long calculation" {
  ring = edges_of([(0, 1)]) + [Edge { from: 1, to: 0, may_point_up: true }]
  expect assign_rows(5, ring + edges_of([(0, 2), (2, 3), (3, 4)])) == [0, 1, 2, 3, 4]
}

test "a crowded row spills upward, and its edges share a lane" {
  layers = arrange(11, List.filled_by(10, from => Edge { from, to: 10 }))
  expect layers.rows.map(row => row.size) == [4, 7, 1]
}

test "edges that needn't cross don't" {
  rows = arrange(4, edges_of([(0, 3), (1, 2)])).rows
  expect rows[0].find(0) == rows[1].find(3)
}
