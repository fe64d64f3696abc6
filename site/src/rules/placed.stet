// The search in a hall with places. It tries rows of those places, deals of the lamps to each row,
// and aims for each deal. What's tried on some stands never depends on the hall's other places, so
// adding one can only add to it.
import ./aiming { Aimed, Lit, Plane, Spot, Start }
import ./coverage
import ./dealing { Deal }
import ./light { Beam, Lamp }
import ./plan { Shortage }
import ./rig
import ./setup { LampCount, Place, Setup, StandCount }

part placed_proofs

// The stands owned, or fewer if the hall's places take fewer.
pub fn usable_stands(setup: Setup) -> StandCount {
  if not setup.has_places() { return setup.company.stands }
  min(setup.company.stands, dealing.room(setup.hall.places))
}

// The places that could take `count` lamps on the stands at hand.
pub fn rows_for(setup: Setup, count: LampCount) -> List<List<Place>> {
  dealing.rows(setup.hall.places, setup.stands_for(count))
}

// The ways to deal the lamps to a row that overload no stand.
fn deals(setup: Setup, row: [Place], count: LampCount) -> List<Deal> {
  require 1 <= row.size <= count
  claim every deal in result {
    deal.row == row and deal.is_sound(count, setup.company.lamps_per_stand)
  }

  dealing.loads(row, count, setup.hall.stage_width)
    .map(loads => Deal { row, loads })
    .filter(deal => deal.is_sound(count, setup.company.lamps_per_stand))
}

// Rows that are near the whole stage come first, since they give the most light.
fn best_first(plane: Plane, rows: [List<Place>]) -> List<List<Place>> {
  require rows.all(row => row.size > 0)
  claim never panics
  claim every row in rows {
    any kept in result { identical(kept, row) }
  }

  claim every kept in result {
    any row in rows { identical(kept, row) }
  }

  rows.sorted_by(row => plane.mean_throw(row).ordered_bits())
}

// Finds how `count` lamps cover the whole stage.
pub fn find_cover(setup: Setup, count: LampCount) -> List<Lamp>? {
  require count > 0
  claim if result is some(lamps) {
    lamps.size == count and rig.can_be_rigged(setup, lamps) and coverage.covers(setup, lamps)
  }

  plane = Plane.of(setup)
  cover_from_any(setup, plane, hopeful_rows(setup, plane, count), count)
}

fn hopeful_rows(setup: Setup, plane: Plane, count: LampCount) -> List<List<Place>> {
  require count > 0
  claim every kept in result {
    light.is_enough(setup.company, plane.ceiling(kept, count))
      and any row in rows_for(setup, count) { identical(kept, row) }
  }

  claim every row in rows_for(setup, count) {
    not light.is_enough(setup.company, plane.ceiling(row, count))
      or any kept in result { identical(kept, row) }
  }

  rows = rows_for(setup, count)
  hopeful = rows.filter(row => light.is_enough(setup.company, plane.ceiling(row, count)))

  // Without this step, the proof needs a long search.
  prove every row in hopeful {
    light.is_enough(setup.company, plane.ceiling(row, count))
      and any listed in rows { identical(row, listed) }
  }

  best_first(plane, hopeful)
}

fn cover_from_any(
  setup: Setup,
  plane: Plane,
  rows: [List<Place>],
  count: LampCount,
) -> List<Lamp>? {
  require rows.all(row => 1 <= row.size <= count)
  proved require identical(plane.beam, Beam.of(setup.company))
  claim if result is some(lamps) {
    any row in rows {
      cover_from(setup, plane, row, count) is some(found) and identical(found, lamps)
    }
  }

  claim if result is none {
    every row in rows {
      cover_from(setup, plane, row, count) returns _
        and cover_from(setup, plane, row, count) is none
    }
  }

  for row in rows {
    if cover_from(setup, plane, row, count) is some(lamps) { return lamps }
  }

  none
}

fn cover_from(setup: Setup, plane: Plane, row: [Place], count: LampCount) -> List<Lamp>? {
  require 1 <= row.size <= count
  proved require identical(plane.beam, Beam.of(setup.company))
  claim if result is some(lamps)
      and dealing.is_row(setup.hall.places, row)
      and row.size <= setup.company.stands {
    lamps.size == count and rig.can_be_rigged(setup, lamps) and coverage.covers(setup, lamps)
  }

  spec top = plane.ceiling(row, count)
  claim deals(setup, row, count) returns _
  claim if result is some(lamps) {
    any deal in deals(setup, row, count) {
      cover_by(setup, plane, deal, top) is some(found) and identical(found, lamps)
    }
  }

  claim if result is none {
    every deal in deals(setup, row, count) {
      cover_by(setup, plane, deal, top) returns _ and cover_by(setup, plane, deal, top) is none
    }
  }

  ceiling = plane.ceiling(row, count)
  for deal in deals(setup, row, count) {
    if cover_by(setup, plane, deal, ceiling) is some(lamps) { return lamps }
  }

  none
}

fn cover_by(setup: Setup, plane: Plane, deal: Deal, ceiling: F64) -> List<Lamp>? {
  require deal.loads.size == deal.row.size
  proved require identical(plane.beam, Beam.of(setup.company))
  claim if result is some(lamps) and deal.suits(setup) {
    lamps.size == deal.loads.sum()
      and rig.can_be_rigged(setup, lamps)
      and coverage.covers(setup, lamps)
  }

  // No rig that's tried is passed over if it covers, however narrowly.
  claim rigs_to_try(setup, plane, deal, ceiling) returns _
  claim (result is none) == every aimed in rigs_to_try(setup, plane, deal, ceiling) {
    not coverage.covers(setup, deal.hang(setup, aims_of(aimed)))
  }

  for aimed in rigs_to_try(setup, plane, deal, ceiling) {
    lamps = deal.hang(setup, aims_of(aimed))
    weakest = plane.next_dark(aimed, level_needed(setup), 0, plane.width)
    if coverage.lights_all(setup, plane.beam, lamps, weakest) { return lamps }
  }

  none
}

fn level_needed(setup: Setup) -> F64 { F64(setup.company.lux_needed) / F64(setup.company.lumens) }

// Each halves the doubt about the best level, which ends at a 4,096th of the ceiling.
const halvings = 12

// A deal that can't reach this part of the ceiling has too few beams to go round.
const faintest = 0.001

// The aims to try for a deal. The brightest come first, but those that start at an end of the stage
// come after all the others. They don't depend on the lamps' brightness, which only says when to
// give up. So brighter lamps never lose a plan.
fn rigs_to_try(setup: Setup, plane: Plane, deal: Deal, ceiling: F64) -> List<List<Aimed>> {
  require deal.loads.size == deal.row.size
  claim every aimed in result { aimed.size == deal.positions().size }

  positions = deal.positions()
  if not light.is_enough(setup.company, plane.most_at_ends(positions)) { return [] }
  equal = plane.equal_shares(positions)
  faint = aim_for(plane, positions, equal, :turned, faintest * ceiling)
  if faint is none and not light.is_enough(setup.company, faintest * ceiling) { return [equal] }
  var rigs = climb(setup, plane, positions, equal, :turned, 0.0, ceiling, halvings)
  if faint is some(aimed) { rigs.push(aimed) }
  rigs + [equal] + climb(setup, plane, positions, equal, :at_end, 0.0, ceiling, halvings)
}

// Closes in by halves on the highest level between `low` and `high` that the lamps can reach, and
// returns each rig that it finds on the way, with the last one first. It gives up once even a rig
// that overshoots would be too dim.
fn climb(
  setup: Setup,
  plane: Plane,
  positions: [F64],
  equal: [Aimed],
  start: Start,
  low: F64,
  high: F64,
  steps: Size,
) -> List<List<Aimed>> {
  require equal.size == positions.size
  decreases steps
  claim every aimed in result { aimed.size == positions.size }

  if steps == 0 or not light.is_enough(setup.company, plane.overshoot(positions) * high) {
    return []
  }

  level = (low + high) / 2.0
  aimed = aim_for(plane, positions, equal, start, level)
    else return climb(setup, plane, positions, equal, start, low, level, steps - 1)
  climb(setup, plane, positions, equal, start, level, high, steps - 1) + [aimed]
}

fn aim_for(
  plane: Plane,
  positions: [F64],
  equal: [Aimed],
  start: Start,
  level: F64,
) -> List<Aimed>? {
  require equal.size == positions.size
  claim if result is some(aimed) { aimed.size == positions.size }

  if start == :turned and plane.next_dark(equal, level, 0, plane.width) == plane.width {
    return equal
  }

  walk(plane, positions, level, 0, start)
}

// Lamps light the part of the stage on their own side if they can. A beam that crosses to the far
// side is fainter but takes in more, so a few lamps try that too.
fn walk(plane: Plane, positions: [F64], level: F64, margin: Spot, start: Start) -> List<Aimed>? {
  if walk_either_way(plane, positions, level, margin, start) is some(lamps) { return lamps }
  if positions.size > dealing.few_lamps or positions.first() == positions.last() { return none }
  walk_either_way(plane, positions.reversed(), level, margin, start)
}

fn walk_either_way(
  plane: Plane,
  positions: [F64],
  level: F64,
  margin: Spot,
  start: Start,
) -> List<Aimed>? {
  plane.walk_right(positions, level, margin, start: start)
    else plane.walk_left(positions, level, margin, start: start)
}

// The lamps go stand by stand, and each stand's from left to right.
fn aims_of(lamps: [Aimed]) -> List<Int> {
  lamps
    .map(lamp => (lamp.position.to_int_clamped(), lamp.aim.to_int_clamped()))
    .sorted()
    .map(pair => pair.1)
}

// A way to put up too few lamps, and the centimeters that the quick sums say it leaves dark.
pub data Guess { deal: Deal, aims: List<Int>, dark: Int }

// There's a guess for each deal that can be aimed in the way that was chosen. The least dark come
// first.
pub fn guesses(setup: Setup, count: LampCount, shortage: Shortage) -> List<Guess> {
  require count > 0
  claim every guess in result { guess.deal.suits(setup) and guess.deal.loads.sum() == count }
  claim every guess in result { guess.aims.size == count }
  claim never panics except ["deep recursion"]

  plane = Plane.of(setup)
  guesses_for(plane, all_deals(setup, plane, count), level_needed(setup), shortage)
}

fn guesses_for(plane: Plane, dealt: [Deal], level: F64, shortage: Shortage) -> List<Guess> {
  require dealt.all(deal => deal.loads.size == deal.row.size)
  claim never panics except ["deep recursion"]
  claim every kept in result {
    any deal in dealt {
      guess_for(plane, deal, level, shortage) is some(guess) and identical(kept, guess)
    }
  }

  claim every deal in dealt {
    if guess_for(plane, deal, level, shortage) is some(guess) {
      any kept in result { identical(kept, guess) }
    }
  }

  dealt.filter_map(deal => guess_for(plane, deal, level, shortage)).sorted_by(guess => guess.dark)
}

fn all_deals(setup: Setup, plane: Plane, count: LampCount) -> List<Deal> {
  require count > 0
  claim never panics except ["deep recursion"]
  claim every kept in result {
    any row in rows_for(setup, count) {
      any deal in deals(setup, row, count) { identical(kept, deal) }
    }
  }

  claim every row in rows_for(setup, count) {
    every deal in deals(setup, row, count) {
      any kept in result { identical(kept, deal) }
    }
  }

  best_first(plane, rows_for(setup, count)).flat_map(row => deals(setup, row, count))
}

data Aiming { lamps: List<Aimed>, lit: Lit }

fn guess_for(plane: Plane, deal: Deal, level: F64, shortage: Shortage) -> Guess? {
  Aiming { lamps, lit } = match shortage {
    :spread => measured(plane, plane.equal_shares(deal.positions()), level)
    :huddle => try huddle(plane, deal.positions(), level)
  }

  Guess { deal, aims: aims_of(lamps), dark: plane.width - lit.count }
}

fn measured(plane: Plane, take lamps: List<Aimed>, level: F64) -> Aiming {
  lit = plane.lit(lamps, level, 0, plane.width)
  Aiming { lamps, lit }
}

// Lights the widest stretch around the center. From places that are off to one side, equal shares
// may light a longer one, which then reaches further on that side.
fn huddle(plane: Plane, positions: [F64], level: F64) -> Aiming? {
  center = plane.width / 2
  spread = measured(plane, plane.equal_shares(positions), level)
  if aims_for_least_margin(plane, positions, level, 0, (plane.width + 1) / 2) is some(middle) {
    is_longer = middle.lit.count < spread.lit.count < plane.width
    has_center = spread.lit.is_one_stretch() and spread.lit.from <= center < spread.lit.to
    return if is_longer and has_center { spread } else { middle }
  }

  // Lamps that can't light the center point as near to it as they can and still light someone.
  first = try positions.first()
  ahead = min(max(first, 0.0), F64(plane.width))
  for part in [0.0, 0.25, 0.5, 0.75, 1.0] {
    aim = (F64(center) + (ahead - F64(center)) * part).round()
    together = measured(plane, positions.map(position => plane.point(position, aim)), level)
    if together.lit.is_one_stretch() { return together }
  }

  if spread.lit.has_gap() { none } else { spread }
}

// Lights the middle with a margin that's over `too_small` and under `enough`.
fn aims_for_least_margin(
  plane: Plane,
  positions: [F64],
  level: F64,
  too_small: Spot,
  enough: Spot,
) -> Aiming? {
  require enough <= plane.width
  decreases max(enough - too_small, 0)
  claim if result is some(middle) { middle.lamps.size == positions.size }

  if enough - too_small <= 1 { return none }
  margin = (too_small + enough) / 2
  lamps = walk(plane, positions, level, margin, :turned)
    else return aims_for_least_margin(plane, positions, level, margin, enough)
  if aims_for_least_margin(plane, positions, level, too_small, margin) is some(wider) {
    return wider
  }

  // Whether the stage is covered is for `find_cover` to say.
  middle = measured(plane, lamps, level)
  if middle.lit.has_gap() or middle.lit.count == plane.width { none } else { middle }
}
