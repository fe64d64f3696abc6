// Finds how many lamps and stands cover the stage. For each number of them, it asks placed.stet in
// a hall with places, and spaced.stet in one without.
import ./coverage
import ./light { Lamp }
import ./placed
import ./rig
import ./setup { LampCount, Setup, StandCount, most_lamps }
import ./spaced

part search_proofs

// The lamps that go up, and how many stands they're on.
pub data Layout { stands: StandCount, lamps: List<Lamp> }

// Finds how `count` lamps cover the whole stage from the stands at hand.
pub fn covering_lamps(setup: Setup, count: LampCount) -> List<Lamp>? {
  claim if result is some(lamps) {
    lamps.size == count and rig.can_be_rigged(setup, lamps) and coverage.covers(setup, lamps)
  }

  if not rig.can_carry(setup, count) { return none }
  if count > 0 and setup.has_places() { return placed.find_cover(setup, count) }
  span = try spaced.covering_span(setup, count)
  proof rig.even_shares_are_safe(setup, count, span)
  rig.arrange(setup, count, span)
}

pub fn can_cover(setup: Setup, count: LampCount, stands: StandCount) -> Bool {
  covering_lamps(setup.on_stands(stands), count) is not none
}

// The fewest lamps, up to `most`, that cover the stage on any number of the company's stands,
// whether or not the company may use that many.
pub fn lamps_needed(setup: Setup, most: LampCount = most_lamps) -> LampCount? {
  claim if result is some(count) {
    1 <= count <= most
      and any stands in 1..=min(count, setup.company.stands) { can_cover(setup, count, stands) }
  }

  claim every fewer in 1..(result else most + 1) {
    every stands in 1..=min(fewer, setup.company.stands) {
      can_cover(setup, fewer, stands) returns _ and not can_cover(setup, fewer, stands)
    }
  }

  claim terminates
  claim never panics except ["deep recursion"]

  for count in 1..=most {
    for stands in 1..=min(count, setup.company.stands) {
      if can_cover(setup, count, stands) { return count }
    }
  }

  none
}

// For a stage that the lamps allowed can't cover, the fewest stands that would let them.
pub fn stands_needed(setup: Setup) -> StandCount? {
  claim if result is some(fewest) {
    any count in fewest..=setup.lamps_allowed() { can_cover(setup, count, fewest) }
  }

  claim every fewer in setup.company.stands + 1..(result else setup.lamps_allowed() + 1) {
    every count in fewer..=setup.lamps_allowed() { not can_cover(setup, count, fewer) }
  }

  claim terminates
  claim never panics except ["deep recursion"]

  for stands in setup.company.stands + 1..=setup.lamps_allowed() {
    for count in stands..=setup.lamps_allowed() {
      if can_cover(setup, count, stands) { return stands }
    }
  }

  none
}

// Covers the stage with the lamps allowed. More stands give more even light, so one stays in the
// van only if no layout covers with it at hand. But no lamp goes up just to fill a stand.
pub fn covering_layout(setup: Setup) -> Layout? {
  claim (result is none) == every count in 1..=setup.lamps_allowed() {
    every stands in 1..=min(count, setup.company.stands) { not can_cover(setup, count, stands) }
  }

  claim if result is some(found) {
    1 <= found.stands <= found.lamps.size <= setup.lamps_allowed()
      and found.stands <= setup.company.stands
      and covering_lamps(setup.on_stands(found.stands), found.lamps.size) is some(lamps)
      and identical(lamps, found.lamps)
  }

  claim if result is some(found) {
    rig.can_be_rigged(setup, found.lamps) and coverage.covers(setup, found.lamps)
  }

  // No fewer lamps would do on those stands.
  claim if result is some(found) {
    every fewer in 1..found.lamps.size { not can_cover(setup, fewer, min(fewer, found.stands)) }
  }

  // Lamps only share a stand if no plan on more stands covers.
  claim if result is some(found) and found.stands < found.lamps.size {
    every more in found.stands + 1..=setup.company.stands {
      every count in more..=setup.lamps_allowed() { not can_cover(setup, count, more) }
    }
  }

  claim terminates
  claim never panics except ["deep recursion"]

  for at_hand in reverse 1..=setup.stands_for(setup.lamps_allowed()) {
    for count in 1..=setup.lamps_allowed() {
      stands = min(count, at_hand)
      if covering_lamps(setup.on_stands(stands), count) is some(lamps) {
        return Layout { stands, lamps }
      }
    }
  }

  none
}
