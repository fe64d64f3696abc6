// What the pictures share. Each is 600 units wide, with y running down.
import vectors { Vec2, vec2 }
import ../rules/outline
import ../rules/scene { Throw }
import ../rules/space { Point }

pub const width = 600.0

pub type Dot = Vec2<F64>

// An open line through the dots, as the `d` of a path.
pub fn line(dots: [Dot]) -> Text {
  if dots.is_empty() { return "" }
  "M{dots.map(dot => "{dot.x.to_fixed(1)} {dot.y.to_fixed(1)}").join("L")}"
}

pub fn shape(dots: [Dot]) -> Text {
  if dots.is_empty() { "" } else { "{line(dots)}Z" }
}

// The outline of a beam, as it looks from one side.
pub fn cone(throw: Throw, project: fn(Point) -> Dot) -> Text {
  throw.solids().map(corners => shape(outline.hull(corners.map(point => project(point))))).join("")
}

// Maps meters to a picture's units, at one scale both ways so that angles stay true.
pub data Frame { origin: Dot, scale: F64 }

// Fits the box from `low` to `high` into the middle of a picture.
pub fn Frame.around(low: Dot, high: Dot, height: F64) -> Frame {
  scale = min(width / (high.x - low.x), height / (high.y - low.y))
  middle = (low + high) / 2.0
  Frame { origin: vec2(width / 2.0 - middle.x * scale, height / 2.0 + middle.y * scale), scale }
}

pub fn Frame.dot(self, across: F64, up: F64) -> Dot { @origin + vec2(across, -up) * @scale }

pub fn Frame.meters(self, dot: Dot) -> Dot { vec2(dot.x - @origin.x, @origin.y - dot.y) / @scale }

// A round step that divides `range` into no more than `most` parts.
pub fn round_step(range: F64, most: Int) -> F64 {
  rough = range / F64(most)
  power = 10.0.pow(rough.log10().floor())
  power * ([1.0, 2.0, 5.0].first_where(factor => power * factor >= rough) else 10.0)
}

// The multiples of `step` from 0 to `last`.
pub fn ticks(last: F64, step: F64) -> List<F64> {
  List.filled_by((last / step + 1e-9).to_int_clamped(0, 100) + 1, index => F64(index) * step)
}

expect round_step(8.0, 8) == 1.0 and round_step(8.1, 8) == 2.0 and round_step(700.0, 1) == 1000.0
expect ticks(7.0, 2.0) == [0.0, 2.0, 4.0, 6.0]

// Where a pointer is, in the units of the picture that heard it.
pub fn pointer_dot(event: PointerEvent) -> Dot { vec2(event.x, event.y) * (width / event.width) }
