import ../helpers { Likely, plain_reading, steep_hall, yeoville }
import ./coverage
import ./setup { Company, Hall }

fn plan_for(company: Company, width: Int = 800, shortage: Shortage = :spread) -> Plan {
  Plan(Setup { company, hall: Hall { ..steep_hall, stage_width: width } }, shortage: shortage)
}

fn ends(stretches: [Stretch]) -> List<(Int, Int)> {
  stretches.map(stretch => (Int(stretch.from), Int(stretch.to)))
}

test "three patches of 2.68 m cover 8 m, but not 8.1 m" {
  expect plan_for(Company {}).lamps.size == 3 and plan_for(Company {}).is_covered()
  expect plan_for(Company {}, width: 810).lamps.size == 4
}

test "with too few lamps, the gaps are marked" {
  // The lamps are 2 m and 6 m from the left edge, and give 236 lux out to 1.34 m on each side.
  plan = plan_for(Company { lamps: 2, lux_needed: 230 })
  expect plan.needed == 3 and plan.stand_xs() == [-2.0, 2.0]
  expect ends(plan.dark) == [(0, 66), (334, 466), (734, 800)]
  expect plan.dark_length() == 264
}

test "huddled lamps light the middle without a gap" {
  // Two patches side by side are 5.36 m wide, which leaves 1.32 m at each end.
  plan = plan_for(Company { lamps: 2, lux_needed: 230 }, shortage: :huddle)
  expect ends(plan.dark) == [(0, 132), (668, 800)]
}

test "too few lamps share a stand if that leaves less dark" {
  // The stage takes up 77.3°, so the beams run from 4.3° to 34.3° on each side, or from 0.38 m to
  // 3.41 m. The last of that is just under 150 lux.
  spread = plan_for(Company { lamps: 2 })
  expect spread.stand_xs() == [0.0] and ends(spread.dark) == [(0, 61), (362, 438), (739, 800)]

  // With no gap between them, they reach 5 m × tan 30°, which is 2.89 m.
  huddled = plan_for(Company { lamps: 2 }, shortage: :huddle)
  expect huddled.stand_xs() == [0.0] and ends(huddled.dark) == [(0, 111), (689, 800)]
}

test "a lamp stays in its box if the stage is only covered without it" {
  // Five lamps are lopsided on two stands.
  company = Company { lamps: 5, stands: 2, beam_angle: 45, lumens: 7500 }
  plan = Plan(Setup { company, hall: Hall { stage_width: 1500, distance: 550 } })
  expect plan.is_covered() and plan.lamps.size == 4
  expect not search.can_cover(plan.setup, 5, each(1, 2))
}

test "no lamp goes up just to fill a stand" {
  plan = plan_for(Company { lamps: 8, stands: 8, watts: 100 })
  expect plan.lamps.size == 3 and plan.stand_xs().size == 3
}

test "huddling changes nothing when there are enough lamps" {
  expect plan_for(Company {}, shortage: :huddle).lamps == plan_for(Company {}).lamps
}

test "the circuit holds back lamps that the company owns" {
  plan = plan_for(Company { lamps: 10, watts: 2000 })
  expect plan.lamps.size == 1 and plan.watts() == 2000 and plan.needed == 3
}

test "with no lamp, the whole stage is dark" {
  plan = plan_for(Company { lamps: 0 }, shortage: each(Shortage.spread, Shortage.huddle))
  expect plan.lamps.is_empty() and ends(plan.dark) == [(0, 800)]
  expect plan.lux_range() == (0.0, 0.0)
}

test "a stretch inside the beams is still dark if it's too dim" {
  plan = plan_for(Company { lamps: 3, lumens: 1000 })
  expect plan.readings.all(reading => reading.is_in_beam()) and ends(plan.dark) == [(0, 800)]
}

test "lamps move apart when that lifts the ends and saves a lamp" {
  plan = plan_for(Company { lux_needed: 380 })
  expect plan.lamps.size == 4 and plan.is_covered()
  expect not coverage.covers(plan.setup, rig.arrange(plan.setup, 4, 800))
}

test "stands may be just a meter apart, but no closer" {
  // At a throw of 5 m a 12° beam makes a patch 1.05 m wide, and an 11° beam one of 0.96 m.
  expect plan_for(Company { beam_angle: 12 }, width: 200).stand_xs() == [-0.5, 0.5]
  fanned = plan_for(Company { lamps: 2, beam_angle: 11 }, width: 180)
  expect fanned.is_covered() and fanned.lamps.size == 2 and fanned.stand_xs() == [0.0]
}

test "lamps that are spread evenly share stands rather than crowd them" {
  faint = Company { lumens: 100, lux_needed: 1500 }
  expect [400, 396, 200, 150].map(width => plan_for(faint, width: width).stand_xs().size)
    == [4, 3, 2, 1]
}

test "patches that can't meet from stands a meter apart light the middle from one" {
  plan = plan_for(Company { lamps: 2, beam_angle: 8, lumens: 200 }, shortage: :huddle)
  expect plan.stand_xs() == [0.0] and plan.dark.size == 2
}

test "no number of lamps helps if they're far too faint" {
  plan = plan_for(Company { lumens: 100, lux_needed: 1500 })
  expect plan.needed is none and plan.lamps.size == 4
}

test "lamps that the stands can't carry stay in their boxes, and aren't counted as left out" {
  // A stage of 1.5 m takes one stand, and one of 8 m takes both.
  faint = Company { lamps: 7, stands: 2, lamps_per_stand: 3, lumens: 100, lux_needed: 1500 }
  (width, lamps) = each((150, 3), (800, 6))
  plan = plan_for(faint, width: width, shortage: each(Shortage.spread, Shortage.huddle))
  expect plan.lamps.size == lamps and plan.lamps_left_out() == 0
}

fn plain_has_room(setup: Setup, count: LampCount, span: Int) -> Bool {
  lamps = rig.arrange(setup, count, span)
  lamps.all(a => lamps.all(b => a.stand == b.stand or (a.at.x - b.at.x).abs() > 0.995))
    and lamps.all(a => lamps.count(b => a.stand == b.stand) <= setup.company.lamps_per_stand)
}

fn plain_lit(setup: Setup, count: LampCount, span: Int) -> List<Bool> {
  (beam, lamps) = (Beam.of(setup.company), rig.arrange(setup, count, span))
  List.filled_by(
    setup.hall.stage_width,
    spot => coverage.reading_at(setup, beam, lamps, spot).is_lit(setup.company),
  )
}

fn has_gap_inside(is_lit: [Bool]) -> Bool {
  first = is_lit.find(true) else return false
  is_lit[first..first + is_lit.count(lit => lit)].has(false)
}

// The span for each whole centimeter of spacing, until the outer lamps are at the stage's ends.
fn plain_spans(setup: Setup, count: LampCount) -> List<Int> {
  width = setup.hall.stage_width
  List
    .filled_by(if count > 1 { width + 1 } else { 1 }, spacing => Int(spacing))
    .filter(spacing => spacing * (count - 1) <= width)
    .map(spacing => spacing * count)
}

// Whether the stands have room, and each spot but for the margins is lit.
fn plain_lights(setup: Setup, count: LampCount, span: Int, margin: Int) -> Bool {
  (beam, lamps) = (Beam.of(setup.company), rig.arrange(setup, count, span))
  for spot in margin..setup.hall.stage_width - margin {
    if not coverage.reading_at(setup, beam, lamps, spot).is_lit(setup.company) { return false }
  }

  plain_has_room(setup, count, span)
}

fn plain_covers(setup: Setup, count: LampCount) -> Bool {
  plain_lights(setup, count, setup.hall.stage_width, 0)
    or plain_spans(setup, count).any(span => plain_lights(setup, count, span, 0))
}

// The widest of the spans that light furthest to both sides of the center.
fn plain_middle(setup: Setup, count: LampCount) -> Int? {
  var best: Int? = none, margin: Int = setup.hall.stage_width / 2
  for span in plain_spans(setup, count).reversed() {
    while margin > 0 and plain_lights(setup, count, span, margin - 1) {
      best = span
      margin -= 1
    }
  }

  best
}

// What stays dark with just these lamps and stands, and just this choice. It's none if they can't
// be put up that way.
fn plain_try(setup: Setup, count: LampCount, shortage: Shortage) -> Int? {
  var spans: List<Int> = [setup.hall.stage_width]
  if shortage == :huddle and plain_middle(setup, count) is some(span) { spans.insert(0, span) }
  for span in spans {
    is_lit = plain_lit(setup, count, span)
    if shortage == :huddle and has_gap_inside(is_lit) { continue }
    if plain_has_room(setup, count, span) { return is_lit.count(lit => not lit) }
  }

  none
}

// The lamps and stands of each plan that covers, with no lamp to spare, on some number of stands.
fn plain_covering(setup: Setup, most: LampCount) -> List<(Int, Int)> {
  var found = List<(Int, Int)>()
  for stands in 1..=setup.company.stands {
    for count in 1..=most {
      if plain_covers(setup.on_stands(stands), count) {
        found.push((count, min(count, stands)))
        break
      }
    }
  }

  found
}

fn expect_plain_choice(setup: Setup, shortage: Shortage) {
  plan = Plan(setup, shortage: shortage)
  allowed = setup.lamps_allowed()
  covering = plain_covering(setup, allowed)
  if covering.min_by(((count, stands)) => (-stands, count)) is some(best) {
    expect plan.is_covered() and (Int(plan.lamps.size), Int(plan.stand_xs().size)) == best
    expect plan.needed == covering.map(((count, _)) => count).min()
    return
  }

  var tries = List<(Int, Int, Int)>()
  for count in 1..=allowed {
    for stands in 1..=setup.company.stands {
      dark = plain_try(setup.on_stands(stands), count, shortage) else continue
      tries.push((dark, count, min(count, stands)))
    }
  }

  expect (plan.dark_length(), Int(plan.lamps.size), Int(plan.stand_xs().size))
    == tries.min_by(((dark, count, stands)) => (dark, -count, -stands))
  expect (plan.needed else 25) > allowed
}

test "the lamps and stands are those that a plain model chooses" (
  likely: Likely,
  shortage: Shortage,
) {
  set_time_limit(5m)
  expect_plain_choice(likely.setup(), shortage)
}

// Likely halls seldom call for this.
test "the plain model agrees on leaving a lamp in its box" {
  (company, wide, shortage) = each(
    (
      Company { lamps: 5, stands: 2, beam_angle: 50, lumens: 3200, lux_needed: 100 },
      Hall { stage_width: 1150, distance: 350 },
      Shortage.huddle,
    ),
    (
      Company { lamps: 3, stands: 2, beam_angle: 25, lumens: 1000, lux_needed: 100 },
      Hall { stage_width: 1100, stand_height: 300, distance: 500 },
      Shortage.spread,
    ),
  )

  expect Plan(Setup { company, hall: wide }, shortage: shortage).lamps.size == company.lamps - 1
  expect_plain_choice(Setup { company, hall: wide }, shortage)
}

test "the plain model agrees around the brightness at which only a few spacings cover" {
  company = Company { lumens: each(1700, 1800, 1900, 2000, 2100, 2200) }
  expect_plain_choice(Setup { company, hall: yeoville }, each(Shortage.spread, Shortage.huddle))
}

fn expect_no_gap_inside(setup: Setup) {
  plan = Plan(setup, shortage: :huddle)
  is_lit = plan.readings.map(reading => reading.lux >= F64(setup.company.lux_needed))
  expect not has_gap_inside(is_lit)
  if not is_lit.has(true) {
    expect Plan(setup, shortage: :spread).dark_length() == setup.hall.stage_width
  }
}

test "lighting the middle leaves no gap inside, and lights someone if spreading would" (
  setup: Setup,
  likely: Likely,
) {
  set_time_limit(5m)
  expect_no_gap_inside(setup)
  expect_no_gap_inside(likely.setup())
}

test "no spacing lights a wider stretch around the center without a gap" (likely: Likely) {
  set_time_limit(5m)
  var setup = likely.setup()
  setup.hall.stage_width += 400
  count = setup.lamps_allowed()
  dark = Plan(setup, shortage: :huddle).dark_length()
  if dark == 0 { return }
  for stands in 1..=min(count, setup.company.stands) {
    trial = setup.on_stands(stands)
    for span in plain_spans(trial, count) {
      expect not plain_lights(trial, count, span, (dark - 1) / 2)
        or has_gap_inside(plain_lit(trial, count, span))
    }
  }
}

test "equal shares are kept where they cover, though other spacings would too" {
  plan = plan_for(Company {}, width: 700)
  expect plan.stand_xs().map(x => space.on_tape(plan.setup, x)) == [117, 350, 583]
  expect plain_lights(plan.setup, 3, 750, 0)
}

test "owning the lamps said to be needed covers, but not one fewer" (
  likely: Likely,
  shortage: Shortage,
) {
  var setup = likely.setup()
  needed = Plan(setup).needed
  (setup.hall.amps, setup.company.watts) = (63, 10)
  setup.company.lamps = needed else 24
  expect Plan(setup, shortage: shortage).is_covered() == (needed is not none)
  setup.company.lamps -= 1
  expect not Plan(setup, shortage: shortage).is_covered()
}

test "the readings match a plain model" (setup: Setup, shortage: Shortage) {
  plan = Plan(setup, shortage: shortage)
  hall = setup.hall
  slope = F64(hall.stage_height + setup.company.face_height - hall.stand_height)
    / F64(hall.distance + hall.actors_depth)
  over_edge = F64(hall.stand_height) + slope * F64(hall.distance) - F64(hall.stage_height)
  if over_edge < -1e-9 {
    expect plan.lux_range() == (0.0, 0.0)
    return
  }

  for spot in 0..hall.stage_width by 7 {
    x = F64(2 * spot + 1 - hall.stage_width) / 200.0
    plain = plain_reading(setup, plan.lamps, x) else continue
    expect plan.readings[spot].lux.is_near(plain.lux, 1e-6 * plain.lux + 1e-9)
    expect plan.readings[spot].spill.is_near(plain.spill, 1e-6 * plain.spill + 1e-9)
  }
}
