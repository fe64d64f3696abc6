// The actor is a flat cutout on the actors' line. Each lamp lights part of it, and that part casts
// the lamp's shadow.
import vectors { vec3 }
import ./light { Lamp }
import ./outline
import ./pools { Cone, above_line }
import ./setup { Setup }
import ./space { Point }

// The right half of the cutout as (across, up), from the crown down. The face is at (0, 1).
const half_body: List<(F64, F64)> = [
  (0.0, 1.08), (0.026, 1.075), (0.048, 1.057), (0.06, 1.03), (0.062, 1.0), (0.055, 0.965),
  (0.04, 0.938), (0.027, 0.925), (0.03, 0.9), (0.1, 0.878), (0.125, 0.86), (0.138, 0.825),
  (0.168, 0.68), (0.192, 0.53), (0.195, 0.485), (0.175, 0.47), (0.158, 0.525), (0.122, 0.67),
  (0.098, 0.775), (0.086, 0.66), (0.106, 0.53), (0.098, 0.29), (0.088, 0.045), (0.122, 0.012),
  (0.12, 0.0), (0.038, 0.0), (0.04, 0.05), (0.028, 0.29), (0.0, 0.48),
]

pub fn cutout(setup: Setup, x: F64) -> List<Point> {
  size = space.meters(setup.company.face_height)
  whole = half_body + half_body.reversed().map(((across, up)) => (-across, up))
  whole.map(((across, up)) => {
    vec3(x + across * size, space.actors_y(setup), space.stage_level(setup) + up * size)
  })
}

// `lit` is the part of the actor that's in the beam.
pub data Shadow { lit: List<Point>, on_floor: List<Point>, on_wall: List<Point> }

pub fn cast(setup: Setup, cone: Cone, actor: [Point]) -> Shadow {
  lamp = cone.lamp
  (stage, wall) = (space.stage_level(setup), space.wall_y(setup))
  lit = cone.lit_part(setup, actor)

  // Rays that pass over the foot of the wall meet the wall, and the rest meet the floor.
  upward = above_line(lamp, wall, stage)
  high = outline.clip(lit, lamp.at, upward)
  low = if lamp.at.z > stage { outline.clip(lit, lamp.at, -upward) } else { [] }
  Shadow {
    lit,
    on_floor: low.map(point => extend(lamp, point, (stage - lamp.at.z) / (point.z - lamp.at.z))),
    on_wall: high.map(point => extend(lamp, point, (wall - lamp.at.y) / (point.y - lamp.at.y))),
  }
}

fn extend(lamp: Lamp, point: Point, times: F64) -> Point { lamp.at + (point - lamp.at) * times }

// How far up the back wall the shadow reaches, from the stage floor.
pub fn Shadow.wall_height(self, setup: Setup) -> F64? {
  (_, top) = try outline.extent(@on_wall, point => point.z)
  top - space.stage_level(setup)
}
