import random
import ../helpers { Aisled, orlando, plain_reading, yeoville }
import ./coverage
import ./plan { Plan }
import ./search
import ./setup { Company, Hall, Places }
import ./space
import ./stretch { Stretch }

fn plan_at(
  hall: Hall,
  places: Places,
  company: Company = Company {},
  shortage: Shortage = :spread,
) -> Plan {
  Plan(Setup { company, hall }.at_places(places), shortage: shortage)
}

// The place of each lamp, on the tape.
fn lamp_positions(plan: Plan) -> List<Int> {
  plan.lamps.map(lamp => space.on_tape(plan.setup, lamp.at.x))
}

test "a plan takes the most stands, and of those the places that are nearest to the whole stage" {
  expect lamp_positions(plan_at(yeoville, [-100, 450, 1000])) == [-100, 450, 1000]
  expect lamp_positions(plan_at(yeoville, [2900, -500, 900, 450, 0, -100])) == [0, 450, 900]
  expect lamp_positions(plan_at(yeoville, [700, -100, 450, 1000])) == [-100, 450, 700]
}

test "lamps are dealt unevenly if that's what covers" {
  // The near place has to light the left 8 m alone.
  plan = plan_at(Hall { ..yeoville, stage_width: 1100 }, [400, 1300])
  expect plan.is_covered() and lamp_positions(plan) == [400, 400, 400, 1300]
}

test "beams cross if only the far side is narrow enough for them" {
  // From 1 m outside, the near half of the stage takes up 35°, and the far half 16°.
  plan = plan_at(yeoville, [-100, 1000], company: Company { lamps: 2, lumens: 30_000 })
  expect plan.is_covered() and plan.lamps[0].aim.x > 0.0 > plan.lamps[1].aim.x
}

test "faint lamps are piled up on the far end" {
  // A lamp at −5 m gives the right end 25.4 lux at best, so six have to point there. Their beams
  // then begin at about 2 m, where one more lamp gives under 140 lux.
  expect plan_at(yeoville, [-500], company: Company { lamps_per_stand: 8 }).needed == 8
  expect plan_at(yeoville, [-500], company: Company { lamps_per_stand: 7 }).needed is none
}

test "too few lamps take equal shares, or light the middle, from the places" {
  // Each patch is 2.87 m wide, and the lamps face the middles of the stage's halves.
  two = Company { lamps: 2, lamps_per_stand: 1 }
  spread = plan_at(yeoville, [225, 675], company: two)
  expect spread.lamps.all(lamp => lamp.aim.x == lamp.at.x) and spread.dark_length() == 324

  // The beams cross and meet at the center, so each is turned 37.8°. At 7.81 m that's a throw of
  // 7.72 m and 8.2° off the axis, which just gives 150 lux.
  huddled = plan_at(yeoville, [225, 675], company: two, shortage: :huddle)
  expect huddled.dark == [Stretch { from: 0, to: 119 }, Stretch { from: 781, to: 900 }]
}

test "lamps that can't reach the center still light what they can without a gap" {
  plan = plan_at(orlando, [-300], company: Company { lamps: 1 }, shortage: :huddle)
  expect plan.lamps.size == 1 and 0 < plan.dark_length() < 1200
}

test "lighting the middle is never darker than a spread that lights the center without a gap" (
  aisled: Aisled,
) {
  set_time_limit(5m)
  var setup = aisled.setup()
  setup.hall.stage_width += 200
  (spread, middle) = (Plan(setup), Plan(setup, shortage: :huddle))
  width = setup.hall.stage_width
  if spread.dark.all(gap => (gap.from == 0 or gap.to == width) and not gap.has(width / 2)) {
    expect middle.dark_length() <= spread.dark_length()
  }
}

test "a lamp that lights no one at the center or on its share is turned until it does" {
  // From 3 m beside Orlando's stage, it gives the left end 449 lux, but the center only 65.
  plan = plan_at(orlando, [-300], company: Company { lamps: 1, lux_needed: 400 }, shortage: :huddle)
  expect plan.dark.size == 1 and plan.dark[0].from > 0
}

test "every stand is at a place, apart from the next, and within the limit" (
  aisled: Aisled,
  shortage: Shortage,
) {
  set_time_limit(5m)
  setup = aisled.setup()
  plan = Plan(setup, shortage: shortage)
  positions = lamp_positions(plan)
  expect positions.size >= 1
    and positions.all(place => setup.hall.places.any(listed => listed == place))
  expect positions.all(a => positions.all(b => a == b or (a - b).abs() >= 100))
  expect positions.all(a => positions.count(b => a == b) <= setup.company.lamps_per_stand)
  expect plan.lamps.all(lamp => 0 <= space.on_tape(setup, lamp.aim.x) <= setup.hall.stage_width)
}

fn expect_no_worse(before: Setup, after: Setup, shortage: Shortage) {
  (worse, better) = (Plan(before, shortage: shortage), Plan(after, shortage: shortage))
  expect better.dark_length() <= worse.dark_length()
  expect (better.needed else 25) <= (worse.needed else 25)
}

test "another place, or more lamps per stand, never hurts" (aisled: Aisled, shortage: Shortage) {
  set_time_limit(5m)
  setup = aisled.setup()
  if setup.hall.places.size > 1 {
    expect_no_worse(setup.at_places(setup.hall.places[1..]), setup, shortage)
  }

  for places in [setup.hall.places, []] {
    var raised = setup.at_places(places)
    raised.company.lamps_per_stand += 1
    expect_no_worse(setup.at_places(places), raised, shortage)
  }
}

test "a guess's readings bear it out, so none is dropped unless the stage is covered" (
  aisled: Aisled,
  shortage: Shortage,
) {
  set_time_limit(5m)
  setup = aisled.setup()
  for guess in guesses(setup, setup.company.lamps, shortage) {
    lamps = guess.deal.hang(setup, guess.aims)
    beam = light.Beam.of(setup.company)
    dark = stretch.stretches_where(List.filled_by(setup.hall.stage_width, spot => {
      not coverage.reading_at(setup, beam, lamps, spot).is_lit(setup.company)
    }))

    expect guess.dark == dark.sum(gap => gap.length())
    expect guess.dark > 0 or find_cover(setup, setup.company.lamps) is not none
    if shortage == :huddle {
      expect dark.all(gap => gap.from == 0 or gap.to == setup.hall.stage_width)
    }
  }
}

// The most light that two lamps can give the dimmest face, from any places and with any aims in
// steps of a fortieth of the stage.
fn plain_best_of_two(setup: Setup) -> F64 {
  width = setup.hall.stage_width
  var choices = List<(Int, List<F64>)>()
  for place in setup.hall.places {
    for step in 0..=40 {
      (at, aim) = (F64(2 * place - width) / 200.0, F64(2 * (step * width / 40) - width) / 200.0)
      lamp = Lamp(0, space.stand_top(setup, at), space.face_at(setup, aim))
      choices.push(
        (
          place,
          List.filled_by(width, spot => {
            plain_reading(setup, [lamp], F64(2 * spot + 1 - width) / 200.0)?.lux else 0.0
          }),
        )
      )
    }
  }

  var best = 0.0
  for (place, one) in choices {
    for (other_place, other) in choices {
      if other_place != place and other_place - place < 100 { continue }
      var dimmest = F64.infinity()
      for spot in 0..width {
        dimmest = min(dimmest, one[spot] + other[spot])
        if dimmest <= best { break }
      }

      best = max(best, dimmest)
    }
  }

  best
}

// The search isn't exhaustive, so this measures how far short of a full scan it falls.
test "two lamps nearly always cover where a full scan does, and always with a quarter more light" {
  set_time_limit(5m)
  var rng = random.new(1), halls = 0, missed = 0
  while halls < 100 {
    width = 300 + rng.below(900)
    places = Set.of(List.filled_by(1 + rng.below(3), _ => rng.below(width + 400) - 200))
    var setup = Setup {
      company: Company { lamps: 2, beam_angle: 20 + rng.below(100), lumens: 30_000 },
      hall: Hall { stage_width: width, distance: 100 + rng.below(500) },
    }.at_places(places.map(place => Place(place)))

    best = plain_best_of_two(setup).to_int_clamped()
    if not 100 <= best <= 1500 { continue }
    halls += 1
    setup.company.lux_needed = best * 98 / 100
    if not plan.has_enough_lamps(setup) { missed += 1 }
    setup.company.lux_needed = best * 4 / 5
    expect plan.has_enough_lamps(setup)
  }

  expect missed <= 10
}

// The same hall, where a face needs all the light that these lamps give the dimmest one. They're
// made as bright as they can be, so that a whole lux is a small step.
fn just_covered_by(setup: Setup, lamps: [Lamp]) -> Setup? {
  var tight = setup
  tight.company.lumens =
    (1200.0 * F64(setup.company.lumens) / least_lux(setup, lamps)).to_int_clamped(100, 30_000)
  needed = least_lux(tight, lamps).floor().to_int_clamped()
  if not 10 <= needed <= 1500 { return none }
  tight.company.lux_needed = needed
  tight
}

fn least_lux(setup: Setup, lamps: [Lamp]) -> F64 {
  beam = light.Beam.of(setup.company)
  var least = F64.infinity()
  for spot in 0..setup.hall.stage_width {
    least = min(least, coverage.reading_at(setup, beam, lamps, spot).lux)
  }

  least
}

test "a covered plan's own least light, as the need, keeps the stage covered" (
  aisled: Aisled,
  has_places: Bool,
) {
  set_time_limit(5m)
  var setup = if has_places { aisled.setup() } else { aisled.likely.setup() }
  (setup.company.lumens, setup.company.lux_needed) = (10_000, 10)

  // The plan may change, and then it's held to the new one's light.
  for _ in 0..3 {
    layout = search.covering_layout(setup) else return
    setup = just_covered_by(setup, layout.lamps) else return
    expect plan.has_enough_lamps(setup)
  }
}

test "a plan's own least light keeps it covered when wide beams give more than they're aimed for" {
  set_time_limit(5m)
  (company, hall) = each(
    (
      Company { lamps: 3, lamps_per_stand: 6, beam_angle: 76, lumens: 21_739, lux_needed: 1201 },
      Hall {
        stage_width: 441,
        stand_height: 301,
        distance: 257,
        actors_depth: 20,
        places: [277, 244, -136],
      },
    ),
    (
      Company { stands: 3, lamps_per_stand: 5, beam_angle: 97, lumens: 30_000, lux_needed: 345 },
      Hall {
        stage_width: 988,
        stand_height: 500,
        distance: 307,
        actors_depth: 142,
        places: [473, 1040],
      },
    ),
  )

  var setup = Setup { company, hall }
  covered = Plan(setup)
  setup.company.lux_needed = covered.lux_range().0.floor().to_int_clamped()
  expect covered.is_covered() and plan.has_enough_lamps(setup)
}

test "equal shares from any deal count, however narrowly they cover" (aisled: Aisled) {
  set_time_limit(5m)
  var setup = aisled.setup()

  // With these, few lamps often cover, and the center is a place where equal shares do best.
  setup.company.beam_angle *= 2
  setup.hall.stage_width -= setup.hall.stage_width % 2
  for places in [setup.hall.places, [setup.hall.stage_width / 2]] {
    for count in 1..=setup.company.lamps {
      hall = setup.at_places(places)
      for guess in guesses(hall, count, :spread) {
        tight = just_covered_by(hall, guess.deal.hang(hall, guess.aims)) else continue
        expect find_cover(tight, count) is not none
      }
    }
  }
}

// The most light that four lamps at one place can give the dimmest face, with the outer two aimed
// at the stage's ends and the others in steps of a fortieth of it.
fn plain_best_from_the_ends(setup: Setup) -> F64 {
  width = setup.hall.stage_width
  at = space.stand_top(setup, F64(2 * setup.hall.places[0] - width) / 200.0)
  light_from = List.filled_by(41, step => {
    lamp = Lamp(0, at, space.face_at(setup, F64(2 * (step * width / 40) - width) / 200.0))
    List.filled_by(width, spot => {
      plain_reading(setup, [lamp], F64(2 * spot + 1 - width) / 200.0)?.lux else 0.0
    })
  })

  var best = 0.0
  for left in 0..=40 {
    for right in left..=40 {
      var dimmest = F64.infinity()
      for spot in 0..width {
        dimmest = min(dimmest, [0, left, right, 40].sum(step => light_from[step][spot]))
        if dimmest <= best { break }
      }

      best = max(best, dimmest)
    }
  }

  best
}

test "with 2% more light, four lamps cover where a scan with the outer two at the ends does" {
  set_time_limit(5m)
  var rng = random.new(1), halls = 0
  while halls < 100 {
    width = 500 + rng.below(700)
    var setup = Setup {
      company: Company { beam_angle: 25 + rng.below(45), lumens: 20_000 },
      hall: Hall { stage_width: width, distance: 100 + rng.below(400) },
    }.at_places([width / 4 + rng.below(width / 2)])

    best = plain_best_from_the_ends(setup).to_int_clamped()
    if not 100 <= best <= 1500 { continue }
    halls += 1
    setup.company.lux_needed = best * 98 / 100
    expect plan.has_enough_lamps(setup)
  }
}
