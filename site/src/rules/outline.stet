// Flat shapes, each given by the points round its edge. An empty list is no shape at all.
import vectors { Vec2 }
import ./space { Point }

// Keeps the part of a shape that's on the side of a plane to which `normal` points.
pub fn clip(shape: [Point], on_plane: Point, normal: Point) -> List<Point> {
  var kept = List<Point>()
  var from = shape.last() else return kept
  var from_side = normal.dot(from - on_plane)
  for to in shape {
    to_side = normal.dot(to - on_plane)
    if (from_side < 0.0) != (to_side < 0.0) {
      kept.push(from + (to - from) * (from_side / (from_side - to_side)))
    }

    if to_side >= 0.0 { kept.push(to) }
    (from, from_side) = (to, to_side)
  }

  kept
}

// The smallest convex shape that holds all the points.
pub fn hull(points: [Vec2<F64>]) -> List<Vec2<F64>> {
  in_order = points.sorted_by(point => (point.x.ordered_bits(), point.y.ordered_bits()))
  half_hull(in_order) + half_hull(in_order.reversed())
}

// Goes from the first point toward the last, turning only left. It leaves out the last, where the
// other half starts.
fn half_hull(points: [Vec2<F64>]) -> List<Vec2<F64>> {
  var chain = List<Vec2<F64>>()
  for point in points {
    while chain.size >= 2 and not turns_left(chain[chain.size - 2], chain[chain.size - 1], point) {
      _ = chain.pop()
    }

    chain.push(point)
  }

  _ = chain.pop()
  chain
}

fn turns_left(from: Vec2<F64>, via: Vec2<F64>, to: Vec2<F64>) -> Bool {
  (via - from).cross(to - from) > 0.0
}

// The least and the greatest value of one coordinate.
pub fn extent(shape: [Point], coordinate: fn(Point) -> F64) -> (F64, F64)? {
  var least = coordinate(try shape.first())
  var most = least
  for point in shape {
    (least, most) = (min(least, coordinate(point)), max(most, coordinate(point)))
  }

  (least, most)
}
