// For a stage that can't be covered, finds the lamps and stands that leave the least of it dark. As
// in search.stet, placed.stet or spaced.stet proposes the rigs.
import ./coverage { count_dark, dark_in, readings_of }
import ./light { Lamp, Reading }
import ./placed { Guess }
import ./plan { Shortage }
import ./rig
import ./search
import ./setup { LampCount, Setup, StandCount }
import ./spaced
import ./stretch { Stretch }

part least_dark_proofs

// The lamps that go up when those allowed are too few to cover the stage.
pub fn short_lamps(setup: Setup, shortage: Shortage) -> List<Lamp> {
  spec outfit = least_dark_outfit(setup, shortage)
  claim result.size == outfit.count and rig.can_be_rigged(setup, result)
  claim count_dark(setup, readings_of(setup, result)) == left_dark(setup, outfit, shortage)
  claim if shortage == :huddle and result.size > 0 {
    is_only_at_ends(dark_in(setup, readings_of(setup, result)), setup.hall.stage_width)
  }

  claim if coverage.covers(setup, result) {
    result.size > 0 and search.can_cover(setup, outfit.count, outfit.stands)
  }

  claim never panics except ["deep recursion"]

  best = least_dark_outfit(setup, shortage)

  // It's no worse than putting up no lamps, which can always be done.
  prove is_no_worse(setup, shortage, best, Outfit { count: 0, stands: 1 })
  trial = short_trial(setup.on_stands(best.stands), best.count, shortage) else never
  prove identical(trial.readings, readings_of(setup, trial.lamps))
  trial.lamps
}

// How many lamps go up, and on how many stands.
pub data Outfit { count: LampCount, stands: StandCount }

// One more lamp moves all the others, and so can leave more dark than it lights.
pub fn least_dark_outfit(setup: Setup, shortage: Shortage) -> Outfit {
  claim result.count <= setup.lamps_allowed() and result.stands <= setup.stands_for(result.count)
  claim every count in 0..=setup.lamps_allowed() {
    every stands in 1..=setup.stands_for(count) {
      is_no_worse(setup, shortage, result, Outfit { count, stands })
    }
  }

  var best = Outfit { count: 0, stands: 1 }, least = left_dark(setup, best, shortage)
  for count in 1..setup.lamps_allowed() + 1 {
    invariant best.count < count and least == left_dark(setup, best, shortage)
    invariant every fewer in 0..count {
      every stands in 1..=setup.stands_for(fewer) {
        is_no_worse(setup, shortage, best, Outfit { count: fewer, stands })
      }
    }

    (outfit, dark) = least_dark_with(setup, count, shortage)
    if dark <= least { (best, least) = (outfit, dark) }
  }

  best
}

// The best outfit with this many lamps, and what it leaves dark.
fn least_dark_with(setup: Setup, count: LampCount, shortage: Shortage) -> (Outfit, Int) {
  claim result.0.count == count and result.0.stands <= setup.stands_for(count)
  claim result.1 == left_dark(setup, result.0, shortage)
  claim every stands in 1..=setup.stands_for(count) {
    is_no_worse(setup, shortage, result.0, Outfit { count, stands })
  }

  var best = Outfit { count, stands: 1 }, least = left_dark(setup, best, shortage)
  for stands in 2..setup.stands_for(count) + 1 {
    invariant best.count == count
      and best.stands < stands
      and least == left_dark(setup, best, shortage)

    outfit = Outfit { count, stands }
    dark = left_dark(setup, outfit, shortage)
    if dark <= least { (best, least) = (outfit, dark) }
  }

  (best, least)
}

// Less dark is better. A tie goes to more lamps, and then to more stands.
spec fn is_no_worse(setup: Setup, shortage: Shortage, one: Outfit, other: Outfit) -> Bool {
  (dark, other_dark) = (left_dark(setup, one, shortage), left_dark(setup, other, shortage))
  dark < other_dark
    or (dark == other_dark
      and (one.count > other.count or (one.count == other.count and one.stands >= other.stands)))
}

// An outfit that can't be put up in the chosen way loses even to no lamps at all.
pub fn left_dark(setup: Setup, outfit: Outfit, shortage: Shortage) -> Int {
  trial =
    short_trial(setup.on_stands(outfit.stands), outfit.count, shortage) else return Int.max_value()
  count_dark(setup, trial.readings)
}

// Some lamps, and the light that they put on each spot.
data Trial { lamps: List<Lamp>, readings: List<Reading> }

// Puts up `count` lamps, which are too few, in the way that was chosen, if that can be done.
fn short_trial(setup: Setup, count: LampCount, shortage: Shortage) -> Trial? {
  claim if count == 0 { result is not none }
  claim if result is some(trial) {
    trial.lamps.size == count
      and rig.can_be_rigged(setup, trial.lamps)
      and identical(trial.readings, readings_of(setup, trial.lamps))
  }

  // If this happens to cover the stage, the search for covering lamps knows that too.
  claim if result is some(trial) and coverage.covers(setup, trial.lamps) {
    search.covering_lamps(setup, count) is not none
  }

  claim if shortage == :huddle and count > 0 and middle_trial(setup, count) is not none {
    setup.has_places()
      or not rig.can_carry(setup, count)
      or identical(result, middle_trial(setup, count))
  }

  claim if shortage == :huddle and count > 0 and result is some(trial) {
    is_only_at_ends(dark_in(setup, trial.readings), setup.hall.stage_width)
  }

  if not rig.can_carry(setup, count) { return none }
  if count > 0 and setup.has_places() { return placed_trial(setup, count, shortage) }
  if shortage == :spread or count == 0 { return try_span(setup, count, setup.hall.stage_width) }
  middle_trial(setup, count) else try_gapless(setup, count, setup.hall.stage_width)
}

fn placed_trial(setup: Setup, count: LampCount, shortage: Shortage) -> Trial? {
  require count > 0
  claim if result is some(trial) {
    trial.lamps.size == count and rig.can_be_rigged(setup, trial.lamps)
  }

  claim never panics except ["deep recursion"]

  best_guess(setup, placed.guesses(setup, count, shortage), shortage)
}

// Taking a guess's readings is slow, so it's skipped if it doesn't even promise to leave less dark
// than the best so far.
fn best_guess(setup: Setup, guesses: [Guess], shortage: Shortage) -> Trial? {
  proved require every guess in guesses {
    guess.deal.suits(setup) and guess.aims.size == guess.deal.loads.sum()
  }

  claim never panics
  claim if result is some(found) {
    any guess in guesses {
      try_guess(setup, guess, shortage) is some(trial) and identical(trial, found)
    }
  }

  claim every guess in guesses { is_as_good(setup, result, try_guess(setup, guess, shortage)) }

  var best: Trial? = none, least = Int.max_value()
  for index, guess in guesses {
    invariant if best is some(found) {
      least == count_dark(setup, found.readings)
    } else {
      least == Int.max_value()
    }

    invariant every earlier in guesses[..index] {
      is_as_good(setup, best, try_guess(setup, earlier, shortage))
    }

    if guess.dark < least and try_guess(setup, guess, shortage) is some(trial) {
      dark = count_dark(setup, trial.readings)
      if dark < least { (best, least) = (trial, dark) }
    }
  }

  best
}

spec fn is_as_good(setup: Setup, one: Trial?, other: Trial?) -> Bool {
  rival = other else return true
  one is some(trial) and count_dark(setup, trial.readings) <= count_dark(setup, rival.readings)
}

// The readings have the last word. A guess that leaves less dark than it promised doesn't count,
// so skipping one never misses the best. Nor does one that covers, as in `middle_trial`.
fn try_guess(setup: Setup, guess: Guess, shortage: Shortage) -> Trial? {
  claim if result is some(trial) {
    identical(trial.readings, readings_of(setup, trial.lamps))
      and count_dark(setup, trial.readings) >= guess.dark
      and not coverage.covers(setup, trial.lamps)
  }

  claim if result is some(trial) and guess.deal.suits(setup) {
    trial.lamps.size == guess.deal.loads.sum() and rig.can_be_rigged(setup, trial.lamps)
  }

  claim if result is some(trial) and shortage == :huddle {
    is_only_at_ends(dark_in(setup, trial.readings), setup.hall.stage_width)
  }

  lamps = guess.deal.hang(setup, guess.aims)
  readings = readings_of(setup, lamps)
  if count_dark(setup, readings) < max(guess.dark, 1) { return none }
  if shortage == :huddle and not is_only_at_ends(dark_in(setup, readings), setup.hall.stage_width) {
    return none
  }

  Trial { lamps, readings }
}

// The search passes runs of spots without reading them, so the readings have the last word.
fn middle_trial(setup: Setup, count: LampCount) -> Trial? {
  trial = try try_gapless(setup, count, try spaced.middle_span(setup, count))

  // If a middle lit the ends too, the search for a covering span would have found it. That's only
  // tested, so it's checked here, and the plan can't disagree with the lamps that it says it takes.
  if coverage.covers(setup, trial.lamps) { none } else { trial }
}

fn try_gapless(setup: Setup, count: LampCount, span: Int) -> Trial? {
  trial = try try_span(setup, count, span)
  if is_only_at_ends(dark_in(setup, trial.readings), setup.hall.stage_width) { trial } else { none }
}

fn try_span(setup: Setup, count: LampCount, span: Int) -> Trial? {
  claim if rig.can_carry(setup, count)
      and (count == 0 or not setup.has_places())
      and result is some(trial) {
    trial.lamps.size == count and rig.can_be_rigged(setup, trial.lamps)
  }

  prove if rig.can_carry(setup, count) {
    rig.overload_no_stand(setup, rig.arrange(setup, count, span))
  } by {
    rig.even_shares_are_safe(setup, count, span)
  }

  lamps = rig.arrange(setup, count, span)
  if not rig.has_room(setup, lamps) { return none }
  Trial { lamps, readings: readings_of(setup, lamps) }
}

pub fn is_only_at_ends(dark: [Stretch], width: Int) -> Bool {
  dark.all(stretch => stretch.from == 0 or stretch.to == width)
}
