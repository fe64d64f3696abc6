import ./light { Beam }
import ./setup { Hall }

// The actor is 1.62 m tall and 0.585 m across, and the one lamp is on the center line.
fn shadow_in(setup: Setup, actor_x: F64 = 0.0) -> Shadow {
  lamp = Lamp(0, space.stand_top(setup, 0.0), space.face_at(setup, 0.0))
  cast(setup, Cone(lamp, Beam.of(setup.company).half_angle), cutout(setup, actor_x))
}

test "a lamp at the stage's level throws a shadow that's taller than the actor" {
  // The wall is 8 m from the lamp, and the actor 4 m.
  setup = Setup { hall: Hall { stand_height: 50, distance: 250, wall_gap: 400 } }
  expect shadow_in(setup).wall_height(setup)?.to_fixed(2) == "3.24"
  expect shadow_in(setup).on_floor.is_empty()
}

test "a high lamp's shadow ends on the floor" {
  // The ray over the crown drops 2.88 m in 3 m, so it drops the last 1.62 m in 1.69 m.
  setup = Setup { hall: Hall { stand_height: 500, distance: 200, actors_depth: 100 } }
  expect shadow_in(setup).wall_height(setup) is none
  expect outline.extent(shadow_in(setup).on_floor, point => point.y)?.1.to_fixed(2) == "2.69"
}

test "a shadow falls on the side away from the lamp" {
  // The crown is 1 m to the right at 5.5 m from the lamp, and the wall is at 8 m.
  on_wall = shadow_in(Setup {}, actor_x: 1.0).on_wall
  expect on_wall.max_by(point => point.z.ordered_bits())?.x.to_fixed(2) == "1.45"
}

test "an actor outside the beam casts no shadow" {
  expect shadow_in(Setup {}, actor_x: 3.0) == Shadow { lit: [], on_floor: [], on_wall: [] }
}

test "a shadow is always on the stage behind the actor, or on the wall" (setup: Setup, x: i8) {
  shadow = shadow_in(setup, actor_x: F64(x) / 50.0)
  for point in shadow.on_floor + shadow.on_wall {
    expect space.actors_y(setup) - 1e-6 <= point.y <= space.wall_y(setup) + 1e-6
    expect point.z >= space.stage_level(setup) - 1e-6
  }
}
