// The plan for one hall: which lamps to put up, and what light the faces then get.
import json { Json }
import ./coverage
import ./light { Beam, Lamp, Reading }
import ./placed { Guess }
import ./rig
import ./search
import ./setup { Company, LampCount, Place, Places, Setup, StandCount }
import ./solo
import ./space
import ./spaced
import ./stretch { Stretch, stretches_where }

part plan_proofs

// What to do when there are too few lamps to cover the stage.
pub type Shortage = spread | huddle
pub Shortage is Json

pub type Plan {
  pub readonly setup: Setup,
  // They go from left to right, but for the solo lamp, which is last if it's up.
  pub readonly lamps: List<Lamp>,
  pub readonly has_solo: Bool = false,
  // The fewest lamps that would cover the stage, though a plan may use more to be on more stands.
  // It's none if even the most that the stands carry wouldn't.
  pub readonly needed: LampCount?,
  // There's one for each centimeter of the actors' line.
  pub readonly readings: List<Reading>,
  pub readonly dark: List<Stretch>,
}
  // It never uses more lamps or stands than the company owns, or overloads the circuit.
  claim @lamps.size <= @setup.company.lamps
  claim @lamps.size * @setup.company.watts <= @setup.hall.amps * 230
  claim every lamp in @lamps { 0 <= lamp.stand < @setup.company.stands }
  // The lamps are where the student said that they'd be, and each stand is in just one place.
  claim rig.are_set_as_entered(@setup, @lamps)
  claim rig.share_their_stands(@lamps)
  claim if @has_solo { ends_with_solo(@setup, @lamps) } else { rig.skip_no_stand(@lamps) }
  // The lamps that are judged are the ones that will be rigged, and their stands' legs don't
  // collide.
  claim rig.are_at_whole_centimeters(@setup, @lamps)
  claim rig.stand_a_meter_apart(@setup, @lamps)
  // No stand carries more than is safe.
  claim rig.overload_no_stand(@setup, @lamps)
  // If the hall has places, every stand is at one of them.
  claim rig.keep_to_places(@setup, @lamps)
  // The readings are of these very lamps, at face height, from one end of the stage to the other.
  claim @readings.size == @setup.hall.stage_width
  claim every spot in 0..@readings.size {
    identical(@readings[spot], reading_at_face(@setup, @lamps, spot))
  }
  claim every spot in 0..@readings.size {
    space.is_middle_of(@setup, spot, space.spot_x(@setup, spot))
  }
  // A spot is marked dark exactly when a face there doesn't get the light that it needs.
  claim every spot in 0..@readings.size {
    @dark.any(stretch => stretch.has(spot))
      != (@readings[spot].lux >= F64(@setup.company.lux_needed))
  }
  claim every stretch in @dark { stretch.from < stretch.to <= @setup.hall.stage_width }
  claim every index in 1..@dark.size { @dark[index - 1].to < @dark[index].from }

spec fn ends_with_solo(setup: Setup, lamps: [Lamp]) -> Bool {
  last = lamps.last() else return false
  others = lamps[..lamps.size - 1]
  rig.skip_no_stand(others) and solo.is_placed(setup, others, last)
}

spec fn reading_at_face(setup: Setup, lamps: [Lamp], spot: Int) -> Reading {
  face = space.Point {
    x: space.spot_x(setup, spot),
    y: F64(setup.hall.actors_depth) / 100.0,
    z: F64(setup.hall.stage_height + setup.company.face_height) / 100.0,
  }

  light.measure(setup, Beam.of(setup.company), lamps, face)
}

pub fn Plan.new(setup: Setup, shortage: Shortage = :spread) -> Plan {
  claim result.setup == setup and result.needed == search.lamps_needed(setup)
  claim search.lamps_needed(setup) returns _
  claim not result.has_solo
  claim result.is_covered() == (result.dark_length() == 0)

  // Whichever choice is set, it covers the stage just when it may use the lamps that it says that
  // takes, and never covers it with fewer.
  claim result.is_covered() == (result.needed is some(count) and count <= setup.lamps_allowed())
  claim if result.is_covered() { result.needed is some(count) and count <= result.lamps.size }
  claim result.is_covered() == (search.covering_layout(setup) is not none)
  claim if search.covering_layout(setup) is some(layout) { identical(result.lamps, layout.lamps) }

  // Otherwise it leaves as little dark as any number of lamps and stands would.
  spec best = least_dark_outfit(setup, shortage)
  claim if search.covering_layout(setup) is none {
    result.lamps.size == best.count and result.dark_length() == left_dark(setup, best, shortage)
  }

  // Lighting the middle leaves no gap inside. That a middle is found is only tested.
  claim if shortage == :huddle and not result.lamps.is_empty() {
    every stretch in result.dark { stretch.from == 0 or stretch.to == setup.hall.stage_width }
  }

  // There's always a plan: the search ends, and without a fault.
  claim terminates
  claim never panics except ["deep recursion"]

  needed = search.lamps_needed(setup)
  lamps = choose_lamps(setup, shortage, needed)
  readings = readings_of(setup, lamps)
  dark = dark_in(setup, readings)

  // A stretch begins at a spot that isn't lit, so a covered stage can't have one.
  prove if dark.first() is some(first) { not readings[first.from].is_lit(setup.company) }
  Plan { setup, lamps, needed, readings, dark }
}

// Adds the solo lamp to a covered stage, unless that would break a limit.
pub fn Plan.with_solo(self) -> Plan {
  spec count = @lamps.size + 1
  claim result.has_solo
    == (@has_solo
      or (@is_covered()
        and count <= @setup.company.lamps
        and count * @setup.company.watts <= @setup.hall.amps * 230
        and solo.lamp_for(@setup, @lamps) is some(lamp)
        and @lamps.count(other => other.stand == lamp.stand) < @setup.company.lamps_per_stand))

  // It adds that one lamp or changes nothing, so no stand moves, and no other lamp moves or turns.
  claim if result.has_solo == @has_solo {
    identical(result, self)
  } else {
    result.lamps.size == count and identical(result.lamps[..@lamps.size], @lamps[..])
  }

  // No face gets less light, and it's no part of covering the stage.
  claim every spot, reading in @readings { not (result.readings[spot].lux < reading.lux) }
  claim result.setup == @setup and result.needed == @needed and result.dark == @dark

  if @has_solo or not @is_covered() or @lamps.size >= @setup.lamps_allowed() { return self }
  lamp = solo.lamp_for(@setup, @lamps) else return self
  if solo.is_full(@setup, @lamps, lamp.stand) { return self }
  lamps = @lamps + [lamp]
  readings = readings_of(@setup, lamps)

  // The prover can't follow the formula for a lamp's light, to see that it's never negative.
  for spot, before in @readings {
    if not (readings[spot].lux >= before.lux) { panic("a lamp can't take light away") }
  }

  Plan { ..self, lamps, has_solo: true, readings }
}

// All but the solo lamp.
pub fn Plan.covering_lamps(self) -> [Lamp] {
  if @has_solo { @lamps[..@lamps.size - 1] } else { @lamps }
}

pub fn Plan.is_solo(self, index: Int) -> Bool { @has_solo and index == @lamps.size - 1 }

// Whether the plan would cover the stage, without working it all out.
pub fn has_enough_lamps(setup: Setup) -> Bool {
  claim every shortage: Shortage { result == Plan(setup, shortage: shortage).is_covered() }

  search.lamps_needed(setup, most: setup.lamps_allowed()) is not none
}

fn choose_lamps(setup: Setup, shortage: Shortage, needed: LampCount?) -> List<Lamp> {
  proved require search.lamps_needed(setup) returns _ and needed == search.lamps_needed(setup)
  claim result.size <= setup.lamps_allowed() and rig.can_be_rigged(setup, result)
  claim coverage.covers(setup, result) == (needed is some(count) and count <= setup.lamps_allowed())
  claim if search.covering_layout(setup) is some(layout) { identical(result, layout.lamps) }

  spec outfit = least_dark_outfit(setup, shortage)
  spec readings = readings_of(setup, result)
  claim if search.covering_layout(setup) is none {
    result.size == outfit.count
      and count_dark(setup, readings) == left_dark(setup, outfit, shortage)
  }

  claim if search.covering_layout(setup) is none and shortage == :huddle and result.size > 0 {
    is_only_at_ends(dark_in(setup, readings), setup.hall.stage_width)
  }

  has_enough = needed is some(count) and count <= setup.lamps_allowed()
  if has_enough and search.covering_layout(setup) is some(layout) { return layout.lamps }
  short_lamps(setup, shortage)
}

fn short_lamps(setup: Setup, shortage: Shortage) -> List<Lamp> {
  spec outfit = least_dark_outfit(setup, shortage)
  claim result.size == outfit.count and rig.can_be_rigged(setup, result)
  claim count_dark(setup, readings_of(setup, result)) == left_dark(setup, outfit, shortage)
  claim if shortage == :huddle and result.size > 0 {
    is_only_at_ends(dark_in(setup, readings_of(setup, result)), setup.hall.stage_width)
  }

  claim if coverage.covers(setup, result) {
    result.size > 0 and search.can_cover(setup, outfit.count, outfit.stands)
  }

  claim never panics except ["deep recursion"]

  best = least_dark_outfit(setup, shortage)

  // It's no worse than putting up no lamps, which can always be done.
  prove is_no_worse(setup, shortage, best, Outfit { count: 0, stands: 1 })
  trial = short_trial(setup.on_stands(best.stands), best.count, shortage) else never
  prove identical(trial.readings, readings_of(setup, trial.lamps))
  trial.lamps
}

// Some lamps, and the light that they put on each spot.
data Trial { lamps: List<Lamp>, readings: List<Reading> }

// Puts up `count` lamps, which are too few, in the way that was chosen, if that can be done.
fn short_trial(setup: Setup, count: LampCount, shortage: Shortage) -> Trial? {
  claim if count == 0 { result is not none }
  claim if result is some(trial) {
    trial.lamps.size == count
      and rig.can_be_rigged(setup, trial.lamps)
      and identical(trial.readings, readings_of(setup, trial.lamps))
  }

  // If this happens to cover the stage, the search for covering lamps knows that too.
  claim if result is some(trial) and coverage.covers(setup, trial.lamps) {
    search.covering_lamps(setup, count) is not none
  }

  claim if shortage == :huddle and count > 0 and middle_trial(setup, count) is not none {
    setup.has_places()
      or not rig.can_carry(setup, count)
      or identical(result, middle_trial(setup, count))
  }

  claim if shortage == :huddle and count > 0 and result is some(trial) {
    is_only_at_ends(dark_in(setup, trial.readings), setup.hall.stage_width)
  }

  if not rig.can_carry(setup, count) { return none }
  if count > 0 and setup.has_places() { return placed_trial(setup, count, shortage) }
  if shortage == :spread or count == 0 { return try_span(setup, count, setup.hall.stage_width) }
  middle_trial(setup, count) else try_gapless(setup, count, setup.hall.stage_width)
}

fn placed_trial(setup: Setup, count: LampCount, shortage: Shortage) -> Trial? {
  require count > 0
  claim if result is some(trial) {
    trial.lamps.size == count and rig.can_be_rigged(setup, trial.lamps)
  }

  claim never panics except ["deep recursion"]

  best_guess(setup, placed.guesses(setup, count, shortage), shortage)
}

// Taking a guess's readings is slow, so it's skipped if it doesn't even promise to leave less dark
// than the best so far.
fn best_guess(setup: Setup, guesses: [Guess], shortage: Shortage) -> Trial? {
  proved require every guess in guesses {
    guess.deal.suits(setup) and guess.aims.size == guess.deal.loads.sum()
  }

  claim never panics
  claim if result is some(found) {
    any guess in guesses {
      try_guess(setup, guess, shortage) is some(trial) and identical(trial, found)
    }
  }

  claim every guess in guesses { is_as_good(setup, result, try_guess(setup, guess, shortage)) }

  var best: Trial? = none, least = Int.max_value()
  for index, guess in guesses {
    invariant if best is some(found) {
      least == count_dark(setup, found.readings)
    } else {
      least == Int.max_value()
    }

    invariant every earlier in guesses[..index] {
      is_as_good(setup, best, try_guess(setup, earlier, shortage))
    }

    if guess.dark < least and try_guess(setup, guess, shortage) is some(trial) {
      dark = count_dark(setup, trial.readings)
      if dark < least { (best, least) = (trial, dark) }
    }
  }

  best
}

spec fn is_as_good(setup: Setup, one: Trial?, other: Trial?) -> Bool {
  rival = other else return true
  one is some(trial) and count_dark(setup, trial.readings) <= count_dark(setup, rival.readings)
}

// The readings have the last word. A guess that leaves less dark than it promised doesn't count,
// so skipping one never misses the best. Nor does one that covers, as in `middle_trial`.
fn try_guess(setup: Setup, guess: Guess, shortage: Shortage) -> Trial? {
  claim if result is some(trial) {
    identical(trial.readings, readings_of(setup, trial.lamps))
      and count_dark(setup, trial.readings) >= guess.dark
      and not coverage.covers(setup, trial.lamps)
  }

  claim if result is some(trial) and guess.deal.suits(setup) {
    trial.lamps.size == guess.deal.loads.sum() and rig.can_be_rigged(setup, trial.lamps)
  }

  claim if result is some(trial) and shortage == :huddle {
    is_only_at_ends(dark_in(setup, trial.readings), setup.hall.stage_width)
  }

  lamps = guess.deal.hang(setup, guess.aims)
  readings = readings_of(setup, lamps)
  if count_dark(setup, readings) < max(guess.dark, 1) { return none }
  if shortage == :huddle and not is_only_at_ends(dark_in(setup, readings), setup.hall.stage_width) {
    return none
  }

  Trial { lamps, readings }
}

// The search passes runs of spots without reading them, so the readings have the last word.
fn middle_trial(setup: Setup, count: LampCount) -> Trial? {
  trial = try try_gapless(setup, count, try spaced.middle_span(setup, count))

  // If a middle lit the ends too, the search for a covering span would have found it. That's only
  // tested, so it's checked here, and the plan can't disagree with the lamps that it says it takes.
  if coverage.covers(setup, trial.lamps) { none } else { trial }
}

fn try_gapless(setup: Setup, count: LampCount, span: Int) -> Trial? {
  trial = try try_span(setup, count, span)
  if is_only_at_ends(dark_in(setup, trial.readings), setup.hall.stage_width) { trial } else { none }
}

fn try_span(setup: Setup, count: LampCount, span: Int) -> Trial? {
  claim if rig.can_carry(setup, count)
      and (count == 0 or not setup.has_places())
      and result is some(trial) {
    trial.lamps.size == count and rig.can_be_rigged(setup, trial.lamps)
  }

  prove if rig.can_carry(setup, count) {
    rig.overload_no_stand(setup, rig.arrange(setup, count, span))
  } by {
    rig.even_shares_are_safe(setup, count, span)
  }

  lamps = rig.arrange(setup, count, span)
  if not rig.has_room(setup, lamps) { return none }
  Trial { lamps, readings: readings_of(setup, lamps) }
}

fn is_only_at_ends(dark: [Stretch], width: Int) -> Bool {
  dark.all(stretch => stretch.from == 0 or stretch.to == width)
}

// How many lamps go up, and on how many stands.
data Outfit { count: LampCount, stands: StandCount }

// One more lamp moves all the others, and so can leave more dark than it lights.
fn least_dark_outfit(setup: Setup, shortage: Shortage) -> Outfit {
  claim result.count <= setup.lamps_allowed() and result.stands <= setup.stands_for(result.count)
  claim every count in 0..=setup.lamps_allowed() {
    every stands in 1..=setup.stands_for(count) {
      is_no_worse(setup, shortage, result, Outfit { count, stands })
    }
  }

  var best = Outfit { count: 0, stands: 1 }, least = left_dark(setup, best, shortage)
  for count in 1..setup.lamps_allowed() + 1 {
    invariant best.count < count and least == left_dark(setup, best, shortage)
    invariant every fewer in 0..count {
      every stands in 1..=setup.stands_for(fewer) {
        is_no_worse(setup, shortage, best, Outfit { count: fewer, stands })
      }
    }

    (outfit, dark) = least_dark_with(setup, count, shortage)
    if dark <= least { (best, least) = (outfit, dark) }
  }

  best
}

// The best outfit with this many lamps, and what it leaves dark.
fn least_dark_with(setup: Setup, count: LampCount, shortage: Shortage) -> (Outfit, Int) {
  claim result.0.count == count and result.0.stands <= setup.stands_for(count)
  claim result.1 == left_dark(setup, result.0, shortage)
  claim every stands in 1..=setup.stands_for(count) {
    is_no_worse(setup, shortage, result.0, Outfit { count, stands })
  }

  var best = Outfit { count, stands: 1 }, least = left_dark(setup, best, shortage)
  for stands in 2..setup.stands_for(count) + 1 {
    invariant best.count == count
      and best.stands < stands
      and least == left_dark(setup, best, shortage)

    outfit = Outfit { count, stands }
    dark = left_dark(setup, outfit, shortage)
    if dark <= least { (best, least) = (outfit, dark) }
  }

  (best, least)
}

// Less dark is better. A tie goes to more lamps, and then to more stands.
spec fn is_no_worse(setup: Setup, shortage: Shortage, one: Outfit, other: Outfit) -> Bool {
  (dark, other_dark) = (left_dark(setup, one, shortage), left_dark(setup, other, shortage))
  dark < other_dark
    or (dark == other_dark
      and (one.count > other.count or (one.count == other.count and one.stands >= other.stands)))
}

// An outfit that can't be put up in the chosen way loses even to no lamps at all.
fn left_dark(setup: Setup, outfit: Outfit, shortage: Shortage) -> Int {
  trial =
    short_trial(setup.on_stands(outfit.stands), outfit.count, shortage) else return Int.max_value()
  count_dark(setup, trial.readings)
}

fn readings_of(setup: Setup, lamps: [Lamp]) -> List<Reading> {
  beam = Beam.of(setup.company)
  List.filled_by(setup.hall.stage_width, spot => coverage.reading_at(setup, beam, lamps, spot))
}

fn dark_in(setup: Setup, readings: [Reading]) -> List<Stretch> {
  stretches_where(readings.map(reading => not reading.is_lit(setup.company)))
}

fn count_dark(setup: Setup, readings: [Reading]) -> Int {
  readings.count(reading => not reading.is_lit(setup.company))
}

// The lamps allowed that stay in their boxes, though the stands have room for them. A narrow stage
// may take too few stands to carry them all.
pub fn Plan.lamps_left_out(self) -> Int {
  for count in reverse @lamps.size + 1..=@setup.lamps_allowed() {
    for stands in 1..=@setup.stands_for(count) {
      if can_spread(@setup.on_stands(stands), count) { return count - @lamps.size }
    }
  }

  0
}

// Whether it's only the hall's places that keep the stage from being covered.
pub fn Plan.is_held_back_by_places(self) -> Bool {
  claim every shortage: Shortage {
    cleared = Plan(@setup.at_places([]), shortage: shortage)
    result == (not @is_covered() and @setup.has_places() and cleared.is_covered())
  }

  not @is_covered() and @setup.has_places() and has_enough_lamps(@setup.at_places([]))
}

fn can_spread(setup: Setup, count: LampCount) -> Bool {
  if not rig.can_carry(setup, count) { return false }
  if setup.has_places() { return not placed.rows_for(setup, count).is_empty() }
  rig.has_room(setup, rig.arrange(setup, count, setup.hall.stage_width))
}

pub fn Plan.beam(self) -> Beam { Beam.of(@setup.company) }
pub fn Plan.is_covered(self) -> Bool { @dark.is_empty() }
pub fn Plan.watts(self) -> Int { @lamps.size * @setup.company.watts }

// In centimeters.
pub fn Plan.dark_length(self) -> Int { count_dark(@setup, @readings) }

pub fn Plan.lux_range(self) -> (F64, F64) {
  // The page promises that every face gets at least the first of these.
  claim every reading in @readings { not (reading.lux < result.0 or reading.lux > result.1) }
  claim if @is_covered() { result.0 >= F64(@setup.company.lux_needed) }

  var least = F64.infinity(), most = 0.0
  for reading in @readings {
    (least, most) = (min(least, reading.lux), max(most, reading.lux))
  }

  (least, most)
}

// The x of each stand, from left to right.
pub fn Plan.stands(self) -> List<F64> {
  // These few places hold every lamp, and none of them is empty.
  claim result.size <= @setup.company.stands
  claim every lamp in @lamps {
    lamp.stand < result.size and identical(result[lamp.stand], lamp.at.x)
  }

  claim every stand in 0..result.size {
    any lamp in @lamps { lamp.stand == stand }
  }

  var places = List<F64>()
  for lamp in @lamps {
    if lamp.stand == places.size { places.push(lamp.at.x) }
  }

  places
}

pub fn Plan.has_stand_at(self, place: Place) -> Bool {
  @lamps.any(lamp => space.on_tape(@setup, lamp.at.x) == place)
}

// The part of the actors' line that's inside one lamp's beam.
pub fn Plan.lit_by(self, lamp: Lamp) -> Stretch? {
  beam = @beam()
  flags = List.filled_by(
    @readings.size,
    spot => coverage.reading_at(@setup, beam, [lamp], spot).is_in_beam(),
  )
  stretches_where(flags).first()
}
