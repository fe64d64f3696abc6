import ./light { Beam }
import ./setup { Hall }

fn cone_in(setup: Setup, aim_x: F64 = 0.0) -> Cone {
  lamp = Lamp(0, space.stand_top(setup, 0.0), space.face_at(setup, aim_x))
  Cone(lamp, Beam.of(setup.company).half_angle)
}

fn pools_in(hall: Hall) -> Pools { cone_in(Setup { hall }).pools(Setup { hall }) }

fn span(shape: [Point], coordinate: fn(Point) -> F64) -> Text {
  (least, most) = outline.extent(shape, coordinate) else return "none"
  "{least.to_fixed(2)} to {most.to_fixed(2)}"
}

test "a steep beam makes a whole oval" {
  // The lamp is 4.5 m above the stage and tilts 45°, so its edges go down at 60° and 30°.
  pools = pools_in(Hall { stand_height: 500, distance: 200, actors_depth: 100, wall_gap: 600 })
  expect span(pools.stage_floor, point => point.y) == "0.60 to 5.79"
  expect span(pools.face_level, point => point.y) == "-0.27 to 3.20"
  expect pools.wall.is_empty() and pools.hall_floor.is_empty()

  // The oval's half width is 4.5 m × sin 15° / √(sin² 45° − sin² 15°).
  expect span(pools.stage_floor, point => point.x) == "-1.77 to 1.77"
}

test "a level beam lights the floor up to the wall, and goes on up it" {
  // The lamp is 1.5 m above the stage and 8 m from the wall, and tan 15° is 0.268.
  pools = pools_in(Hall { stand_height: 200 })
  expect span(pools.stage_floor, point => point.y) == "1.60 to 4.00"
  expect span(pools.wall, point => point.z) == "0.50 to 4.14"
}

test "a beam that points up gets no oval" {
  pools = pools_in(Hall { stand_height: 80, distance: 200, actors_depth: 100 })
  expect not pools.meets_floor() and not pools.wall.is_empty()
}

test "a beam that dips, but meets the wall first, gets no oval" {
  expect not pools_in(Hall { stand_height: 200, distance: 200, wall_gap: 200 }).meets_floor()
  expect pools_in(Hall { stand_height: 200, distance: 200, wall_gap: 220 }).meets_floor()
}

test "the stage's edge shades the foot of the wall from a low lamp" {
  // The ray over the edge climbs 0.8 m in 4 m, so it's another 0.8 m up at the wall.
  pools = pools_in(Hall { stand_height: 20, stage_height: 100 })
  expect span(pools.wall, point => point.z).starts_with("1.80 to")
}

test "a point of the floor is in a pool only if the beam reaches it" (setup: Setup, aim: i8) {
  cone = cone_in(setup, aim_x: F64(aim) / 10.0)
  pools = cone.pools(setup)
  for point in pools.hall_floor + pools.stage_floor {
    expect point.z < cone.lamp.at.z and point.y <= space.wall_y(setup) + 1e-9
    expect cone.lamp.off_axis(point) <= cone.half_angle * 1.002
  }

  feet = vec3(cone.lamp.aim.x, cone.lamp.aim.y, space.stage_level(setup))
  if feet.z < cone.lamp.at.z and cone.lamp.off_axis(feet) < cone.half_angle * 0.999 {
    expect not pools.stage_floor.is_empty()
  }
}

// Seen from the side, a beam is a wedge. This says whether its lower edge comes down to the level z
// before y, using neither the lamp's axis nor the cone's planes.
fn comes_down_before(lamp: Lamp, half_angle: F64, y: F64, z: F64) -> Bool {
  ray = lamp.aim - lamp.at
  half_wedge = min(1.0, half_angle.sin() * ray.length() / ray.y.hypot(ray.z)).asin()
  lower_edge = (-ray.z).atan2(ray.y) + half_wedge
  lamp.at.z > z and (half_wedge >= pi / 2.0 or lower_edge > (lamp.at.z - z).atan2(y - lamp.at.y))
}

fn expect_plain_ovals(setup: Setup, aim_x: F64) {
  cone = cone_in(setup, aim_x: aim_x)
  pools = cone.pools(setup)
  half_angle = F64(setup.company.beam_angle).to_radians() / 2.0
  wall = F64(setup.hall.actors_depth + setup.hall.wall_gap) / 100.0
  stage = F64(setup.hall.stage_height) / 100.0

  // A beam that runs almost along the stage may only come down past the end of the surfaces.
  lands_nearby = cone.lamp.axis.x.abs() < 0.9 * half_angle.cos()
  for (oval, y, z) in [(pools.hall_floor, 0.0, 0.0), (pools.stage_floor, wall, stage)] {
    if not comes_down_before(cone.lamp, half_angle + 1e-12, y, z) { expect oval.is_empty() }
    if lands_nearby and comes_down_before(cone.lamp, half_angle * 0.999, y, z) {
      expect not oval.is_empty()
    }
  }
}

test "a floor has an oval just when the beam comes down on it" (setup: Setup, aim: i8) {
  expect_plain_ovals(setup, F64(aim) / 10.0)
}

test "a turned beam that only just meets the wall first gets no sliver of an oval" {
  aim_x = each(0.0, 1.0, 2.0, 3.0, 4.0)
  for wall_gap in 50..=1000 {
    hall = Hall { stand_height: 130, distance: 400, actors_depth: 100, wall_gap }
    expect_plain_ovals(Setup { hall }, aim_x)
  }
}
