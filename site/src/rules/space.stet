// Points in a hall, in meters. As the audience sees it, x runs to the right from the center line,
// y runs back from the stage's front edge, and z runs up from the hall floor.
import vectors { Vec3, vec3 }
import ./setup { Setup }

pub type Point = Vec3<F64>

pub fn meters(centimeters: Int) -> F64 { F64(centimeters) / 100.0 }

pub fn stage_level(setup: Setup) -> F64 { meters(setup.hall.stage_height) }

pub fn face_level(setup: Setup) -> F64 {
  meters(setup.hall.stage_height + setup.company.face_height)
}

pub fn actors_y(setup: Setup) -> F64 { meters(setup.hall.actors_depth) }
pub fn wall_y(setup: Setup) -> F64 { meters(setup.hall.actors_depth + setup.hall.wall_gap) }
pub fn half_width(setup: Setup) -> F64 { meters(setup.hall.stage_width) / 2.0 }

// Where a lamp is, on a stand at x.
pub fn stand_top(setup: Setup, x: F64) -> Point {
  vec3(x, -meters(setup.hall.distance), meters(setup.hall.stand_height))
}

// The face of an actor who stands on the actors' line at x.
pub fn face_at(setup: Setup, x: F64) -> Point {
  claim result.z == F64(setup.hall.stage_height + setup.company.face_height) / 100.0
  claim result.y == F64(setup.hall.actors_depth) / 100.0

  vec3(x, actors_y(setup), face_level(setup))
}

// A *spot* is one centimeter of the actors' line, counted from the stage's left edge. This gives
// the x of its middle.
pub fn spot_x(setup: Setup, spot: Int) -> F64 {
  claim if 0 <= spot < setup.hall.stage_width { is_middle_of(setup, spot, result) }

  (F64(spot) + 0.5) / 100.0 - half_width(setup)
}

// Whether a tape from the stage's left end reads `spot` and a half centimeters at x.
pub spec fn is_middle_of(setup: Setup, spot: Int, x: F64) -> Bool {
  on_tape = x * 100.0 + F64(setup.hall.stage_width) / 2.0
  (on_tape - F64(spot) - 0.5).abs() <= 1e-9
}

// The x at which a tape from the stage's left end reads this many centimeters.
pub fn tape_x(setup: Setup, centimeters: Int) -> F64 {
  claim if -500 <= centimeters <= 2900 { on_tape(setup, result) == centimeters }

  meters(centimeters) - half_width(setup)
}

// What that tape reads at x, to the nearest centimeter.
pub fn on_tape(setup: Setup, x: F64) -> Int {
  ((x + half_width(setup)) * 100.0).round().to_int_clamped()
}

pub spec fn is_whole_centimeter(stage_width: Int, x: F64) -> Bool {
  any centimeters: Int {
    identical(x, meters(centimeters) - meters(stage_width) / 2.0)
  }
}

// The straight distance from a lamp to the nearest face.
pub fn reach(setup: Setup) -> F64 { (face_at(setup, 0.0) - stand_top(setup, 0.0)).length() }
