import ../helpers { steep_hall }
import ./setup { Hall }

const steep = Setup { hall: steep_hall }

fn straight_lamp(setup: Setup) -> Lamp {
  Lamp(0, space.stand_top(setup, 0.0), space.face_at(setup, 0.0))
}

fn reading_at(setup: Setup, x: F64) -> Reading {
  measure(setup, Beam.of(setup.company), [straight_lamp(setup)], space.face_at(setup, x))
}

test "a narrow beam's peak matches the closed formula for a bell curve" {
  // 5000 lm × ln 2 / (π × (5° in radians)²)
  peak = Beam.of(Company { beam_angle: 10 }).peak * 5000.0
  expect peak.is_near(144_862.0, 400.0)
}

test "light falls with the square of the throw, and with the slant on the face" {
  peak = Beam.of(steep.company).peak * 5000.0
  expect reading_at(steep, 0.0).lux.is_near(peak / 25.0 * 0.8, 0.001)
  expect straight_lamp(steep).tilt().to_degrees().is_near(36.87, 0.01)
}

test "the patch ends where the beam has faded to half" {
  // 2 × 5 m × tan 15°
  expect patch_width(steep, Beam.of(steep.company)).is_near(2.679, 0.001)
  expect reading_at(steep, 1.339).is_in_beam() and not reading_at(steep, 1.341).is_in_beam()

  // The longer, more slanted throw costs a further cos³ 15°, which is 0.9012.
  expect (reading_at(steep, 1.3396).lux / reading_at(steep, 0.0).lux).is_near(0.4506, 0.001)
}

test "two lamps add up" {
  lamp = straight_lamp(steep)
  both = measure(steep, Beam.of(steep.company), [lamp, lamp], lamp.aim)
  expect both.lux == 2.0 * reading_at(steep, 0.0).lux
}

test "a face is lit by the beams, and never by spill" {
  company = Company { lux_needed: 150 }
  expect Reading { lux: 150.0 }.is_lit(company)
  expect not Reading { lux: 149.9, spill: 900.0 }.is_lit(company)
}

test "the front of a high stage hides the faces from a low lamp" {
  hall = Hall { stand_height: 20, stage_height: 120, distance: 100, actors_depth: 160 }
  expect reading_at(Setup { hall }, 0.0) == Reading {}
  expect reading_at(Setup { hall: Hall { ..hall, actors_depth: 140 } }, 0.0).is_in_beam()
}
