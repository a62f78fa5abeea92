// Spreads a graph over a plane. Forces pull linked nodes together, and each node then takes a cell
// of its own in a grid that's laid like bricks, so that no two labels overlap.

pub const cell_width = 160.0
pub const cell_height = 56.0
const cells_per_node = 2.8
const rows_per_column = 1.4
const golden_angle = 2.39996

pub data Point { x: F64, y: F64 }
pub data Edge { from: Size, to: Size }
pub data Layout { width: F64, height: F64, points: List<Point> }

pub fn arrange(count: Size, edges: [Edge]) -> Layout {
  columns = (F64(count) * cells_per_node / rows_per_column).sqrt().ceil().to_int_clamped(5, 9999)
  rows = (F64(columns) * rows_per_column).to_int_clamped(1, 99999)
  (width, height) = ((F64(columns) + 0.5) * cell_width, (F64(rows) + 0.5) * cell_height)
  var free = List.filled_by(rows * columns, index => cell(index / columns, index % columns))

  // Going by rank and not by distance keeps a few stray nodes from squeezing the rest together.
  settled = settle(count, edges)
  (across, down) = (ranks(settled.map(point => point.x)), ranks(settled.map(point => point.y)))
  var points = List<Point>()
  for node in 0..count {
    wanted = Point { x: across[node] * width, y: down[node] * height }
    nearest = free.find_min_by(point => squared_distance(point, wanted))
      else panic("there are more cells than nodes")
    points.push(free.swap_remove(nearest))
  }

  Layout { width, height, points }
}

fn cell(row: Int, column: Int) -> Point {
  Point {
    x: (F64(column) + 0.5 + F64(row % 2) * 0.5) * cell_width,
    y: (F64(row) + 0.6) * cell_height,
  }
}

// Each value's place in the order of them all, from 0 to 1.
fn ranks(values: [F64]) -> List<F64> {
  var places = List.filled(values.size, 0.0)
  for rank, index in values.sorted_indexes((a, b) => a < b) {
    places[index] = (F64(rank) + 0.5) / F64(values.size)
  }

  places
}

// This is Fruchterman and Reingold's method, starting from a spiral. A round compares every two
// nodes, so a large graph gets fewer of them.
fn settle(count: Size, edges: [Edge]) -> List<Point> {
  var points = List.filled_by(count, node => {
    (radius, angle) = (F64(node).sqrt(), F64(node) * golden_angle)
    Point { x: radius * angle.cos(), y: radius * angle.sin() }
  })

  rounds = (30_000 / (count + 1)).clamp(30, 300)
  for round in 0..rounds {
    longest_step = F64(count).sqrt() * 0.3 * F64(rounds - round) / F64(rounds)
    for node, force in forces(points, edges) {
      scale = longest_step / max((force.x * force.x + force.y * force.y).sqrt(), longest_step)
      points[node].x += force.x * scale
      points[node].y += force.y * scale
    }
  }

  points
}

fn forces(points: [Point], edges: [Edge]) -> List<Point> {
  var total = points.map(point => push_on(point, points))
  for edge in edges {
    (from, to) = (points[edge.from], points[edge.to])
    pull = squared_distance(from, to).sqrt()
    total[edge.from].x += (to.x - from.x) * pull
    total[edge.from].y += (to.y - from.y) * pull
    total[edge.to].x += (from.x - to.x) * pull
    total[edge.to].y += (from.y - to.y) * pull
  }

  total
}

// Every other node pushes this one away, while the middle draws it in.
fn push_on(point: Point, others: [Point]) -> Point {
  var x = -0.3 * point.x, y = -0.3 * point.y
  for other in others {
    push = 1.0 / (squared_distance(point, other) + 0.01)
    x += (point.x - other.x) * push
    y += (point.y - other.y) * push
  }

  Point { x, y }
}

fn squared_distance(a: Point, b: Point) -> F64 {
  (a.x - b.x) * (a.x - b.x) + (a.y - b.y) * (a.y - b.y)
}
