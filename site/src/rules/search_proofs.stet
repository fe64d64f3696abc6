// Shows that covering never takes more lamps when there's more light, another place or room for
// more lamps on a stand, and that what's owned doesn't change whether some lamps would cover.
part of search

pub proof fn needs_no_more_lamps(setup: Setup, other: Setup) {
  require setup.is_no_brighter_than(other), setup.is_no_freer_than(other)
  claim if lamps_needed(setup) is some(count) and lamps_needed(other) returns needed {
    needed is some(fewer) and fewer <= count
  }

  prove every count: LampCount {
    every stands: StandCount {
      if can_cover(other, count, stands) returns false { not can_cover(setup, count, stands) }
    }
  } by {
    still_covers(setup.on_stands(stands), other.on_stands(stands), count)
  }
}

proof fn still_covers(setup: Setup, other: Setup, count: LampCount) {
  require setup.is_no_brighter_than(other), setup.is_no_freer_than(other)
  claim if covering_lamps(other, count) returns none { covering_lamps(setup, count) is none }

  if count > 0 and setup.has_places() {
    placed.still_finds_cover(setup, other, count)
  } else {
    spaced.still_has_span(setup, other, count)
  }
}

// The number of lamps that covering takes doesn't depend on how many may be used.
pub proof fn lamps_needed_ignores_lamps_allowed(setup: Setup, other: Setup) {
  require setup.differs_only_in_lamps_allowed(other)
  claim if lamps_needed(setup) returns one and lamps_needed(other) returns another {
    one == another
  }

  needs_no_more_lamps(setup, other)
  needs_no_more_lamps(other, setup)
}

pub proof fn can_cover_ignores_stands_owned(setup: Setup, owned: StandCount) {
  claim every count: LampCount {
    every stands: StandCount {
      can_cover(setup.on_stands(owned), count, stands) == can_cover(setup, count, stands)
    }
  }
}
