// Looks for arrangements in a hall whose stands may only go at its places. What's tried on some
// stands never depends on the hall's other places, so adding one can only add to it.
import ./aiming { Aimed, Plane }
import ./dealing
import ./light { Lamp }
import ./plan { Shortage }
import ./rig { Deal }
import ./search
import ./setup { LampCount, Place, Setup, StandCount }
import ./stretch { Stretch }

// The stands owned, or fewer if the hall's places take fewer.
pub fn usable_stands(setup: Setup) -> StandCount {
  if not setup.has_places() { return setup.company.stands }
  min(setup.company.stands, dealing.room(setup.hall.places))
}

// The places that could take `count` lamps on the stands at hand.
pub fn rows_for(setup: Setup, count: LampCount) -> List<List<Place>> {
  dealing.rows(setup.hall.places, setup.stands_for(count))
}

// The ways to deal the lamps to a row that overload no stand.
fn deals(setup: Setup, row: [Place], count: LampCount) -> List<Deal> {
  dealing.loads(row, count, setup.hall.stage_width)
    .map(loads => Deal { row, loads })
    .filter(deal => deal.is_sound(count, setup.company.lamps_per_stand))
}

// Rows that are near the whole stage come first, since they give the most light.
fn best_first(plane: Plane, count: LampCount, rows: [List<Place>]) -> List<List<Place>> {
  rows.sorted_by(row => (-plane.ceiling(row, count)).ordered_bits())
}

// Finds how `count` lamps cover the whole stage.
pub fn covering_lamps(setup: Setup, count: LampCount) -> List<Lamp>? {
  require count > 0
  claim if result is some(lamps) {
    lamps.size == count and rig.can_be_rigged(setup, lamps) and search.covers(setup, lamps)
  }

  plane = Plane.of(setup)
  hopeful = rows_for(setup, count)
    .filter(row => { light.is_enough(setup.company, plane.ceiling(row, count)) })

  for row in best_first(plane, count, hopeful) {
    if cover_from(setup, plane, row, count) is some(lamps) { return lamps }
  }

  none
}

// Each halves the doubt about the best level, which ends at a 4,096th of the ceiling.
const halvings = 12

fn cover_from(setup: Setup, plane: Plane, row: [Place], count: LampCount) -> List<Lamp>? {
  ceiling = plane.ceiling(row, count)
  for deal in deals(setup, row, count) {
    if not may_cover(setup, plane, deal, ceiling) { continue }
    if brightest(setup, plane, deal, 0.0, ceiling, halvings) is some(lamps) { return lamps }
  }

  none
}

// These are parts of the ceiling.
const rungs = [0.7, 0.6, 0.5, 0.4, 0.3, 0.2, 0.1, 0.03, 0.001]

// A deal that can't even reach a level that's too low is hopeless. Most fail at the first try.
fn may_cover(setup: Setup, plane: Plane, deal: Deal, ceiling: F64) -> Bool {
  rungs.all(rung => {
    light.is_enough(setup.company, rung * ceiling)
      or aims_to_cover(plane, deal, rung * ceiling) is not none
  })
}

// Finds the aims that cover the stage at the highest level between `low` and `high`. The levels
// that it tries don't depend on the lamps' brightness, which only says when to give up. So brighter
// lamps never lose a plan.
fn brightest(
  setup: Setup,
  plane: Plane,
  deal: Deal,
  low: F64,
  high: F64,
  steps: Size,
) -> List<Lamp>? {
  decreases steps

  if steps == 0 or not light.is_enough(setup.company, high) { return none }
  level = (low + high) / 2.0
  aims = aims_to_cover(plane, deal, level)
    else return brightest(setup, plane, deal, low, level, steps - 1)
  brightest(setup, plane, deal, level, high, steps - 1) else if_covering(setup, deal, aims, level)
}

fn if_covering(setup: Setup, deal: Deal, aims: [Int], level: F64) -> List<Lamp>? {
  if not light.is_enough(setup.company, level) { return none }
  lamps = deal.hang(setup, aims)
  if search.lights_all(setup, lamps) { lamps } else { none }
}

fn aims_to_cover(plane: Plane, deal: Deal, level: F64) -> List<Int>? {
  places = deal.places()
  equal = plane.equal_shares(places)
  if plane.next_dark(equal, level, 0, plane.width) == plane.width { return aims_of(equal) }
  aims_of(try walk(plane, places, level, 0))
}

// Lamps light the part of the stage on their own side if they can. A beam that crosses to the far
// side is fainter but takes in more, so a few lamps try that too.
fn walk(plane: Plane, places: [Int], level: F64, margin: Int) -> List<Aimed>? {
  if walk_either_way(plane, places, level, margin) is some(lamps) { return lamps }
  if places.size > dealing.few_lamps or places.first() == places.last() { return none }
  walk_either_way(plane, places.reversed(), level, margin)
}

fn walk_either_way(plane: Plane, places: [Int], level: F64, margin: Int) -> List<Aimed>? {
  plane.walk_right(places, level, margin) else plane.walk_left(places, level, margin)
}

// The lamps go stand by stand, and each stand's from left to right.
fn aims_of(lamps: [Aimed]) -> List<Int> {
  lamps.sorted_by(lamp => (lamp.place, lamp.aim)).map(lamp => lamp.aim)
}

// A way to put up too few lamps, and the centimeters that the quick sums say it leaves dark.
pub data Guess { deal: Deal, aims: List<Int>, dark: Int }

// There's a guess for each deal that can be aimed in the way that was chosen.
pub fn guesses(setup: Setup, count: LampCount, shortage: Shortage) -> List<Guess> {
  require count > 0

  plane = Plane.of(setup)
  level = F64(setup.company.lux_needed) / F64(setup.company.lumens)
  best_first(plane, count, rows_for(setup, count)).flat_map(
    row => deals(setup, row, count).filter_map(deal => guess_for(plane, deal, level, shortage))
  )
}

data Aiming { lamps: List<Aimed>, lit: List<Stretch> }

fn guess_for(plane: Plane, deal: Deal, level: F64, shortage: Shortage) -> Guess? {
  Aiming { lamps, lit } = match shortage {
    :spread => measured(plane, plane.equal_shares(deal.places()), level)
    :huddle => try huddle(plane, deal.places(), level)
  }

  Guess { deal, aims: aims_of(lamps), dark: plane.width - lit.sum(stretch => stretch.length()) }
}

fn measured(plane: Plane, take lamps: List<Aimed>, level: F64) -> Aiming {
  lit = plane.lit_stretches(lamps, level)
  Aiming { lamps, lit }
}

// Lamps that can't light the center still light what they can of the way there.
fn huddle(plane: Plane, places: [Int], level: F64) -> Aiming? {
  if narrow_margin(plane, places, level, 0, (plane.width + 1) / 2) is some(middle) { return middle }
  centered = measured(plane, places.map(place => plane.point(place, plane.width / 2)), level)
  if centered.lit.size == 1 { return centered }
  spread = measured(plane, plane.equal_shares(places), level)
  if spread.lit.size <= 1 { spread } else if centered.lit.is_empty() { centered } else { none }
}

// Lights the middle with a margin that's over `too_small` and under `enough`.
fn narrow_margin(plane: Plane, places: [Int], level: F64, too_small: Int, enough: Int) -> Aiming? {
  if enough - too_small <= 1 { return none }
  margin = (too_small + enough) / 2
  lamps = walk(plane, places, level, margin)
    else return narrow_margin(plane, places, level, margin, enough)
  if narrow_margin(plane, places, level, too_small, margin) is some(wider) { return wider }

  // Whether the stage is covered is for `covering_lamps` to say.
  middle = measured(plane, lamps, level)
  [stretch] = middle.lit else return none
  if stretch.length() < plane.width { middle } else { none }
}
