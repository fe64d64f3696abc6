import ../helpers { Aisled, plain_reading, yeoville }
import ./plan { Plan, Shortage }
import ./setup { Company, Hall }

// The solo lamp's stand, place and aim, as the sheet gives them.
fn solo_in(setup: Setup) -> (Int, Int, Int)? {
  plan = Plan(setup).with_solo()
  if not plan.has_solo { return none }
  lamp = try plan.lamps.last()
  (lamp.stand + 1, space.on_tape(setup, lamp.at.x), space.on_tape(setup, lamp.aim.x))
}

test "the solo lamp takes the left of two stands that are equally near the rounded center" {
  expect solo_in(Setup { hall: Hall { ..yeoville, stage_width: 500 } }) == (1, 125, 250)
  expect solo_in(Setup { hall: Hall { ..yeoville, stage_width: 501 } }) == (2, 376, 251)
  expect solo_in(Setup { hall: Hall { ..yeoville, stage_width: 499, places: [374, 126] } })
    == (1, 126, 250)
}

test "the solo lamp may be the last lamp owned, and fill the circuit and its stand" {
  // Yeoville takes 4 lamps, and 5 of 460 W are just 10 A.
  company = Company { lamps: 5, watts: 460, lamps_per_stand: 2 }
  hall = Hall { ..yeoville, amps: 10 }
  expect solo_in(Setup { company, hall }) == (2, 338, 450)

  short = each(
    Company { ..company, lamps: 4 },
    Company { ..company, watts: 461 },
    Company { ..company, lamps_per_stand: 1 },
  )

  expect Plan(Setup { company: short, hall }).is_covered()
  expect solo_in(Setup { company: short, hall }) is none
}

test "the solo lamp doesn't go on another stand if the nearest is full" {
  // Three lamps are at 4 m, and one at 13 m.
  hall = Hall { ..yeoville, stage_width: 1100, places: [400, 1300] }
  expect solo_in(Setup { company: Company { lamps: 5 }, hall }) == (1, 400, 550)
  full = Setup { company: Company { lamps: 5, lamps_per_stand: 3 }, hall }
  expect Plan(full).is_covered() and solo_in(full) is none
}

test "the solo lamp may be the 24th lamp, but not the 25th" {
  // Each patch is 1.03 m wide.
  company = Company { lamps: 24, stands: 24, watts: 100, beam_angle: 11 }
  (width, covering) = each((2320, 23), (2400, 24))
  plan = Plan(Setup { company, hall: Hall { ..yeoville, stage_width: width } }).with_solo()
  expect plan.is_covered() and plan.lamps_without_solo().size == covering and plan.lamps.size == 24
}

test "a plan never gets a second solo lamp" {
  plan = Plan(Setup { company: Company { lamps: 7 }, hall: yeoville }).with_solo()
  expect plan.lamps.size == 5 and plan.with_solo().lamps == plan.lamps
}

// Walks out from the center, looking left first, until it meets a stand.
fn plain_solo(plan: Plan) -> (Int, Int)? {
  (company, hall) = (plan.setup.company, plan.setup.hall)
  count = plan.lamps.size + 1
  if plan.dark_length() > 0 or count > company.lamps or count * company.watts > hall.amps * 230 {
    return none
  }

  positions = plan.lamps.map(lamp => space.on_tape(plan.setup, lamp.at.x))
  middle = hall.stage_width - hall.stage_width / 2
  for step in 0..3000 {
    for place in [middle - step, middle + step] {
      load = positions.count(other => other == place)
      if load == company.lamps_per_stand { return none }
      if load > 0 { return (place, middle) }
    }
  }

  panic("a covered stage has a stand")
}

fn expect_plain_solo(setup: Setup, shortage: Shortage) {
  off = Plan(setup, shortage: shortage)
  on = off.with_solo()
  expect on.lamps_without_solo() == off.lamps
    and on.stand_xs() == off.stand_xs()
    and on.dark == off.dark
  expect on.lamps[off.lamps.size..].map(
    lamp => (space.on_tape(setup, lamp.at.x), space.on_tape(setup, lamp.aim.x))
  ) == [plain_solo(off)].filter_map(lamp => lamp)

  for spot, before in off.readings { expect on.readings[spot].lux >= before.lux }
  if not on.has_solo { return }
  middle = setup.hall.stage_width / 2
  expect on.readings[middle].lux > off.readings[middle].lux
  for spot in 0..setup.hall.stage_width by 7 {
    x = F64(2 * spot + 1 - setup.hall.stage_width) / 200.0
    plain = plain_reading(setup, on.lamps, x) else continue
    expect on.readings[spot].lux.is_near(plain.lux, 1e-6 * plain.lux)
  }
}

test "in a likely hall the solo lamp hangs as in a plain model, moves nothing and dims no face" (
  aisled: Aisled,
  shortage: Shortage,
) {
  set_time_limit(5m)
  var setup = aisled.setup()

  // Likely halls are seldom covered with a lamp left over.
  for more in [0, 2] {
    setup.company.lamps += more
    setup.company.lumens += 2000 * more
    expect_plain_solo(setup, shortage)
    expect_plain_solo(setup.at_places([]), shortage)
  }
}

test "in any hall the solo lamp hangs as in a plain model, moves nothing and dims no face" (
  setup: Setup,
  shortage: Shortage,
) {
  set_time_limit(5m)
  expect_plain_solo(setup, shortage)
}
