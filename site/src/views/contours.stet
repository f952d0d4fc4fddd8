// Traces the part of a shelf where some quantity is positive, by marching squares.

// Every shelf's width and depth are multiples of this.
const cell = 20

data Corner { x: Int, y: Int, value: Int }

// Returns an SVG path that covers the places where `value_at` is zero or more.
pub fn region(width: Int, depth: Int, value_at: fn(Int, Int) -> Int) -> Text {
  var path = ""
  for top in 0..depth by cell {
    // Whole cells that lie side by side are drawn as one strip, which keeps the path short.
    var strip_start = 0
    for left in 0..width by cell {
      (right, bottom) = (left + cell, top + cell)
      corners = [(left, top), (right, top), (right, bottom), (left, bottom)].map(
        ((x, y)) => Corner { x, y, value: value_at(x, y) }
      )
      if corners.all(corner => corner.value >= 0) { continue }
      path += strip(strip_start, left, top) + part_of_cell(corners)
      strip_start = right
    }

    path += strip(strip_start, width, top)
  }

  path
}

fn strip(left: Int, right: Int, top: Int) -> Text {
  if left < right { "M{left},{top}H{right}v{cell}H{left}Z" } else { "" }
}

fn part_of_cell(corners: [Corner]) -> Text {
  var points = List<Text>()
  for index, from in corners {
    to = corners[(index + 1) % corners.size]
    if from.value >= 0 { points.push("{from.x},{from.y}") }
    if (from.value >= 0) != (to.value >= 0) { points.push(crossing(from, to)) }
  }

  if points.is_empty() { "" } else { "M{points.join(" ")}Z" }
}

// Where the value passes through zero along an edge.
fn crossing(from: Corner, to: Corner) -> Text {
  share = F64(from.value) / F64(from.value - to.value)
  x = F64(from.x) + share * F64(to.x - from.x)
  y = F64(from.y) + share * F64(to.y - from.y)
  "{x.to_fixed(1)},{y.to_fixed(1)}"
}

expect region(60, 20, (_, _) => -1) == ""
expect region(60, 20, (_, _) => 1) == "M0,0H60v20H0Z"
expect region(60, 20, (x, _) => 45 - x) == "M0,0H40v20H0ZM40,0 45.0,0.0 45.0,20.0 40,20Z"
