import ./setup { Company, Hall }

// The throw is 5 m, so a 30° beam makes a patch 2.68 m wide, with 524 lux in its middle.
const hall = Hall { distance: 300, actors_depth: 100, stand_height: 500, stage_height: 50 }

fn plan_for(company: Company, width: Int = 800, shortage: Shortage = :spread) -> Plan {
  Plan(Setup { company, hall: Hall { ..hall, stage_width: width } }, shortage: shortage)
}

fn ends(stretches: [Stretch]) -> List<(Int, Int)> {
  stretches.map(stretch => (Int(stretch.from), Int(stretch.to)))
}

test "three patches of 2.68 m cover 8 m, but not 8.1 m" {
  expect plan_for(Company {}).lamps.size == 3 and plan_for(Company {}).is_covered()
  expect plan_for(Company {}, width: 810).lamps.size == 4
}

test "with too few lamps, the gaps are marked" {
  // The lamps are 2 m and 6 m from the left edge, and give 236 lux out to 1.34 m on each side.
  plan = plan_for(Company { lamps: 2, lux_needed: 230 })
  expect plan.needed == 3 and plan.stands() == [-2.0, 2.0]
  expect ends(plan.dark) == [(0, 66), (334, 466), (734, 800)]
  expect plan.dark_length() == 264
}

test "huddled lamps light the middle without a gap" {
  // Two patches side by side are 5.36 m wide, which leaves 1.32 m at each end.
  plan = plan_for(Company { lamps: 2, lux_needed: 230 }, shortage: :huddle)
  expect ends(plan.dark) == [(0, 132), (668, 800)]
}

test "too few lamps share a stand if that leaves less dark" {
  // The stage takes up 77.3°, so the beams run from 4.3° to 34.3° on each side, or from 0.38 m to
  // 3.41 m. The last of that is just under 150 lux.
  spread = plan_for(Company { lamps: 2 })
  expect spread.stands() == [0.0] and ends(spread.dark) == [(0, 60), (362, 438), (740, 800)]

  // With no gap between them, they reach 5 m × tan 30°, which is 2.89 m.
  huddled = plan_for(Company { lamps: 2 }, shortage: :huddle)
  expect huddled.stands() == [0.0] and ends(huddled.dark) == [(0, 111), (689, 800)]
}

test "no lamp goes up just to fill a stand" {
  plan = plan_for(Company { lamps: 8, stands: 8, watts: 100 })
  expect plan.lamps.size == 3 and plan.stands().size == 3
}

test "huddling changes nothing when there are enough lamps" {
  expect plan_for(Company {}, shortage: :huddle).lamps == plan_for(Company {}).lamps
}

test "the circuit holds back lamps that the company owns" {
  plan = plan_for(Company { lamps: 10, watts: 2000 })
  expect plan.lamps.size == 1 and plan.watts() == 2000 and plan.needed == 3
}

test "with no lamp, the whole stage is dark" {
  plan = plan_for(Company { lamps: 0 }, shortage: each(Shortage.spread, Shortage.huddle))
  expect plan.lamps.is_empty() and ends(plan.dark) == [(0, 800)]
  expect plan.lux_range() == (0.0, 0.0)
}

test "a stretch inside the beams is still dark if it's too dim" {
  plan = plan_for(Company { lamps: 3, lumens: 1000 })
  expect plan.readings.all(reading => reading.is_in_beam()) and ends(plan.dark) == [(0, 800)]
}

test "lamps move apart when that lifts the ends and saves a lamp" {
  plan = plan_for(Company { lux_needed: 380 })
  expect plan.lamps.size == 4 and plan.is_covered()
  expect not search.covers(plan.setup, rig.arrange(plan.setup, 4, 8.0))
}

test "no number of lamps helps if they're far too faint" {
  plan = plan_for(Company { lumens: 100, lux_needed: 1500 })
  expect plan.needed is none and plan.lamps.size == 4
}

// This works in the plane that holds the lamps and the faces, and shares no geometry with the code.
// It gives none for a face that's so near a beam's edge that rounding decides.
fn plain_reading(setup: Setup, lamps: [Lamp], x: F64) -> Reading? {
  (place, company) = (setup.hall, setup.company)
  run = F64(place.distance + place.actors_depth) / 100.0
  rise = F64(place.stage_height + company.face_height - place.stand_height) / 100.0
  half = F64(company.beam_angle) / 2.0
  var total = Reading {}
  for lamp in lamps {
    to_face = ((x - lamp.at.x) / run.hypot(rise)).atan()
    to_aim = ((lamp.aim.x - lamp.at.x) / run.hypot(rise)).atan()
    off = (to_face - to_aim).abs().to_degrees()
    throw = (x - lamp.at.x).hypot(run.hypot(rise))
    lux = Beam.of(company).peak_candela * 0.5.pow(off * off / (half * half)) * run / throw.powi(3)
    if off.is_near(half, 1e-6) { return none }
    if off < half { total.lux += lux } else { total.spill += lux }
  }

  total
}

test "the readings match a plain model" (setup: Setup, shortage: Shortage) {
  plan = Plan(setup, shortage: shortage)
  place = setup.hall
  slope = F64(place.stage_height + setup.company.face_height - place.stand_height)
    / F64(place.distance + place.actors_depth)
  over_edge = F64(place.stand_height) + slope * F64(place.distance) - F64(place.stage_height)
  if over_edge < -1e-9 {
    expect plan.lux_range() == (0.0, 0.0)
    return
  }

  for spot in 0..place.stage_width by 7 {
    x = F64(2 * spot + 1 - place.stage_width) / 200.0
    plain = plain_reading(setup, plan.lamps, x) else continue
    expect plan.readings[spot].lux.is_near(plain.lux, 1e-6 * plain.lux + 1e-9)
    expect plan.readings[spot].spill.is_near(plain.spill, 1e-6 * plain.spill + 1e-9)
  }
}
