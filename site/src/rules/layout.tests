type Node = Size where it < 12

test "every node is inside the picture, with room for its label" (pairs: List<(Node, Node)>) {
  layout = arrange(12, pairs.map(((from, to)) => Edge { from, to }))
  for index, point in layout.points {
    expect 0.0 < point.x < layout.width and 0.0 < point.y < layout.height
    for other in layout.points[..index] {
      expect (point.x - other.x).abs() > cell_width - 1.0
        or (point.y - other.y).abs() > cell_height - 1.0
    }
  }
}

test "linked nodes end up nearer to each other than to the rest" {
  pairs = [(0, 2), (2, 4), (4, 0), (1, 3), (3, 5), (5, 1)]
  points = arrange(6, pairs.map(((from, to)) => Edge { from, to })).points
  within = pairs.sum(((from, to)) => squared_distance(points[from], points[to]))
  between = pairs.sum(((from, to)) => squared_distance(points[from], points[(to + 1) % 6]))
  expect within * 2.0 < between
}

expect arrange(0, []).points.is_empty()
