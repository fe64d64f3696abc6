// Where a lamp's cone of light meets the floor, the back wall and the level of the faces.
import math { pi }
import vectors { vec3 }
import ./light { Lamp }
import ./outline
import ./setup { Setup }
import ./space { Point }

const cone_sides = 72

// Surfaces run on this many meters to the sides and upward, which is well outside any picture.
const far = 100.0

// A cone is the space inside a ring of planes that all pass through the lamp. Cutting a surface by
// each plane gives an oval, an open curve or nothing, with no need to know which it will be.
pub type Cone { pub readonly lamp: Lamp, pub readonly half_angle: F64, normals: List<Point> }

pub fn Cone.new(lamp: Lamp, half_angle: F64) -> Cone {
  right = lamp.axis.cross(vec3(0.0, 0.0, 1.0)).normalize_or_zero()
  up = right.cross(lamp.axis)
  normals = List.filled_by(cone_sides, side => {
    turn = 2.0 * pi * F64(side) / F64(cone_sides)
    lamp.axis * half_angle.sin() - (up * turn.cos() + right * turn.sin()) * half_angle.cos()
  })

  Cone { lamp, half_angle, normals }
}

fn Cone.cut(self, shape: [Point]) -> List<Point> {
  var inside: List<Point> = shape
  for normal in @normals { inside = outline.clip(inside, @lamp.at, normal) }
  inside
}

// The lit part of a shape that's on or over the stage. The stage's front edge hides some of it from
// a lamp that's lower than the stage.
pub fn Cone.lit_part(self, setup: Setup, shape: [Point]) -> List<Point> {
  if @lamp.at.z > space.stage_level(setup) { return @cut(shape) }
  @cut(outline.clip(shape, @lamp.at, above_line(@lamp, 0.0, space.stage_level(setup))))
}

// The upward normal of the plane through a lamp and a line that runs across the stage.
pub fn above_line(lamp: Lamp, y: F64, z: F64) -> Point { vec3(0.0, lamp.at.z - z, y - lamp.at.y) }

pub data Pools {
  hall_floor: List<Point>,
  stage_floor: List<Point>,
  stage_front: List<Point>,
  wall: List<Point>,
  // A face that's anywhere in this level slice is in the beam.
  face_level: List<Point>,
  // The beam as it crosses the actors' line.
  upright: List<Point>,
}

pub fn Cone.pools(self, setup: Setup) -> Pools {
  // A beam that never meets the floor gets no oval.
  claim if @lamp.tilt() + @half_angle <= 0.0 {
    result.hall_floor.is_empty() and result.stage_floor.is_empty()
  }

  claim if @lamp.at.z <= space.stage_level(setup) { result.stage_floor.is_empty() }

  (stage, wall) = (space.stage_level(setup), space.wall_y(setup))
  dips = @lamp.tilt() + @half_angle > 0.0
  Pools {
    hall_floor: if dips { @cut(level(0.0, -far, 0.0)) } else { [] },
    stage_floor: if dips and @lamp.at.z > stage { @cut(level(stage, 0.0, wall)) } else { [] },
    stage_front: @cut(upright(0.0, 0.0, stage)),
    wall: @lit_part(setup, upright(wall, stage, far)),
    face_level: @lit_part(setup, level(space.face_level(setup), -far, wall)),
    upright: @lit_part(setup, upright(space.actors_y(setup), stage, far)),
  }
}

pub fn Pools.meets_floor(self) -> Bool { not (@hall_floor.is_empty() and @stage_floor.is_empty()) }

fn level(z: F64, near_y: F64, far_y: F64) -> List<Point> {
  [vec3(-far, near_y, z), vec3(far, near_y, z), vec3(far, far_y, z), vec3(-far, far_y, z)]
}

fn upright(y: F64, low_z: F64, high_z: F64) -> List<Point> {
  [vec3(-far, y, low_z), vec3(far, y, low_z), vec3(far, y, high_z), vec3(-far, y, high_z)]
}
