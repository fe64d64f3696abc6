// Where a lamp's cone of light meets the floor, the back wall and the level of the faces.
import math { pi }
import vectors { vec3 }
import ./light { Lamp }
import ./outline
import ./setup { Setup }
import ./space { Point }

const cone_sides = 72

// Surfaces run on this many meters to the sides and upward, which is well outside any picture.
const far = 100.0

// A cone is the space inside a ring of planes that all pass through the lamp. Cutting a surface by
// each plane gives an oval, an open curve or nothing, with no need to know which it will be.
pub type Cone { pub readonly lamp: Lamp, pub readonly half_angle: F64, normals: List<Point> }

pub fn Cone.new(lamp: Lamp, half_angle: F64) -> Cone {
  right = lamp.axis.cross(vec3(0.0, 0.0, 1.0)).normalize_or_zero()
  up = right.cross(lamp.axis)
  normals = List.filled_by(cone_sides, side => {
    turn = 2.0 * pi * F64(side) / F64(cone_sides)
    lamp.axis * half_angle.sin() - (up * turn.cos() + right * turn.sin()) * half_angle.cos()
  })

  Cone { lamp, half_angle, normals }
}

fn Cone.cut(self, shape: [Point]) -> List<Point> {
  var inside: List<Point> = shape
  for normal in @normals { inside = outline.clip(inside, @lamp.at, normal) }
  inside
}

// The lit part of a shape that's on or over the stage. The stage's front edge hides some of it from
// a lamp that's lower than the stage.
pub fn Cone.lit_part(self, setup: Setup, shape: [Point]) -> List<Point> {
  if @lamp.at.z > space.stage_level(setup) { return @cut(shape) }
  @cut(outline.clip(shape, @lamp.at, above_line(@lamp, 0.0, space.stage_level(setup))))
}

// The upward normal of the plane through a lamp and a line that runs across the stage.
pub fn above_line(lamp: Lamp, y: F64, z: F64) -> Point { vec3(0.0, lamp.at.z - z, y - lamp.at.y) }

pub data Pools {
  hall_floor: List<Point>,
  stage_floor: List<Point>,
  stage_front: List<Point>,
  wall: List<Point>,
  // A face that's anywhere in this level slice is in the beam.
  face_level: List<Point>,
  // The beam as it crosses the actors' line.
  upright: List<Point>,
}

pub fn Cone.pools(self, setup: Setup) -> Pools {
  // A beam that never meets the floor gets no oval, whether it points up or meets the wall first.
  claim if not result.hall_floor.is_empty() { meets_hall_floor(@lamp, @half_angle) }
  claim if not result.stage_floor.is_empty() { meets_stage_floor(setup, @lamp, @half_angle) }

  claim if @lamp.tilt() + @half_angle <= 0.0 {
    result.hall_floor.is_empty() and result.stage_floor.is_empty()
  }

  claim if @lamp.at.z <= space.stage_level(setup) { result.stage_floor.is_empty() }

  (stage, wall) = (space.stage_level(setup), space.wall_y(setup))
  dips = @lamp.tilt() + @half_angle > 0.0
  Pools {
    hall_floor: if dips { @oval(0.0, -far, 0.0) } else { [] },
    stage_floor: if dips and @lamp.at.z > stage { @oval(stage, 0.0, wall) } else { [] },
    stage_front: @cut(upright(0.0, 0.0, stage)),
    wall: @lit_part(setup, upright(wall, stage, far)),
    face_level: @lit_part(setup, level(space.face_level(setup), -far, wall)),
    upright: @lit_part(setup, upright(space.actors_y(setup), stage, far)),
  }
}

// The cone's planes touch the round beam from outside, so they can cut a sliver from a floor that
// the beam just misses. A cut only counts if its middle is in the beam itself.
fn Cone.oval(self, z: F64, near_y: F64, far_y: F64) -> List<Point> {
  claim result.is_empty() or any point: Point {
    point.z == z and near_y <= point.y <= far_y and is_in_beam(@lamp, @half_angle, point)
  }

  corners = @cut(level(z, near_y, far_y))
  if corners.is_empty() { return [] }
  var total = vec3(0.0, 0.0, 0.0)
  for corner in corners { total += corner }
  middle = Point { ..total / F64(corners.size), z }
  is_lit = near_y <= middle.y <= far_y and @lamp.points_near(middle, @half_angle.cos())
  if is_lit { corners } else { [] }
}

spec fn is_in_beam(lamp: Lamp, half_angle: F64, point: Point) -> Bool {
  direction = (lamp.aim - lamp.at).normalize_or_zero()
  direction.dot(point - lamp.at) >= half_angle.cos() * (point - lamp.at).length()
}

// Whether the beam lights some point of the hall's floor, in front of the stage.
pub spec fn meets_hall_floor(lamp: Lamp, half_angle: F64) -> Bool {
  any point: Point {
    point.z == 0.0 and point.y <= 0.0 and is_in_beam(lamp, half_angle, point)
  }
}

// Whether the beam lights some point of the stage's floor, from above and in front of the back
// wall.
pub spec fn meets_stage_floor(setup: Setup, lamp: Lamp, half_angle: F64) -> Bool {
  any point: Point {
    point.z == F64(setup.hall.stage_height) / 100.0
      and point.z < lamp.at.z
      and 0.0 <= point.y <= F64(setup.hall.actors_depth + setup.hall.wall_gap) / 100.0
      and is_in_beam(lamp, half_angle, point)
  }
}

pub fn Pools.meets_floor(self) -> Bool { not (@hall_floor.is_empty() and @stage_floor.is_empty()) }

// A low lamp can light the hall's floor and the wall, and yet none of the stage between them.
pub fn Pools.is_cut_by_wall(self) -> Bool { not (@stage_floor.is_empty() or @wall.is_empty()) }

fn level(z: F64, near_y: F64, far_y: F64) -> List<Point> {
  [vec3(-far, near_y, z), vec3(far, near_y, z), vec3(far, far_y, z), vec3(-far, far_y, z)]
}

fn upright(y: F64, low_z: F64, high_z: F64) -> List<Point> {
  [vec3(-far, y, low_z), vec3(far, y, low_z), vec3(far, y, high_z), vec3(-far, y, high_z)]
}
