// Shows that the search at places never finds less when there's more light, another place or room
// for more lamps on a stand.
part of placed

import ./coverage

pub proof fn still_finds_cover(setup: Setup, other: Setup, count: LampCount) {
  require setup.is_no_brighter_than(other), setup.is_no_freer_than(other), count > 0
  claim if find_cover(other, count) returns none { find_cover(setup, count) is none }

  plane = Plane.of(setup)
  same_plane(setup, other)
  keeps_hopeful_rows(setup, other, plane, count)
  prove every row in hopeful_rows(setup, plane, count) {
    if cover_from(other, plane, row, count) returns none {
      cover_from(setup, plane, row, count) is none
    }
  } by {
    still_covers_from(setup, other, plane, row, count)
  }
}

proof fn keeps_hopeful_rows(setup: Setup, other: Setup, plane: Plane, count: LampCount) {
  require setup.is_no_brighter_than(other), setup.is_no_freer_than(other), count > 0
  claim if hopeful_rows(setup, plane, count) returns fewer
      and hopeful_rows(other, plane, count) returns more {
    every row in fewer {
      any kept in more { identical(kept, row) }
    }
  }

  dealing.keeps_its_rows(setup.hall.places, other.hall.places, setup.stands_for(count))
  prove every level: F64 {
    if light.is_enough(setup.company, level) { light.is_enough(other.company, level) }
  } by {
    light.level_stays_enough(setup, other, level)
  }
}

proof fn same_plane(setup: Setup, other: Setup) {
  require setup.is_no_brighter_than(other)
  claim identical(Plane.of(setup), Plane.of(other))
}

proof fn still_covers_from(
  setup: Setup,
  other: Setup,
  plane: Plane,
  row: [Place],
  count: LampCount,
) {
  require setup.is_no_brighter_than(other), setup.is_no_freer_than(other), 1 <= row.size <= count
  require identical(plane.beam, Beam.of(setup.company))
  claim if cover_from(other, plane, row, count) returns none {
    cover_from(setup, plane, row, count) is none
  }

  ceiling = plane.ceiling(row, count)
  keeps_its_deals(setup, other, row, count)
  prove every deal in deals(setup, row, count) {
    if cover_by(other, plane, deal, ceiling) returns none {
      cover_by(setup, plane, deal, ceiling) is none
    }
  } by {
    still_covers_by(setup, other, plane, deal, ceiling)
  }
}

proof fn keeps_its_deals(setup: Setup, other: Setup, row: [Place], count: LampCount) {
  require setup.is_no_brighter_than(other), setup.is_no_freer_than(other), 1 <= row.size <= count
  claim every deal in deals(setup, row, count) {
    any kept in deals(other, row, count) { identical(kept, deal) }
  }
}

proof fn still_covers_by(setup: Setup, other: Setup, plane: Plane, deal: Deal, ceiling: F64) {
  require setup.is_no_brighter_than(other), deal.loads.size == deal.row.size
  require identical(plane.beam, Beam.of(setup.company))
  claim if cover_by(other, plane, deal, ceiling) returns none {
    cover_by(setup, plane, deal, ceiling) is none
  }

  keeps_its_rigs(setup, other, plane, deal, ceiling)
  prove every aimed in rigs_to_try(setup, plane, deal, ceiling) {
    if coverage.covers(setup, deal.hang(setup, aims_of(aimed))) {
      coverage.covers(other, deal.hang(other, aims_of(aimed)))
    }
  } by {
    coverage.stays_covered(setup, other, deal.hang(setup, aims_of(aimed)))
  }
}

proof fn keeps_its_rigs(setup: Setup, other: Setup, plane: Plane, deal: Deal, ceiling: F64) {
  require setup.is_no_brighter_than(other), deal.loads.size == deal.row.size
  claim if rigs_to_try(setup, plane, deal, ceiling) returns fewer
      and rigs_to_try(other, plane, deal, ceiling) returns more {
    every aimed in fewer {
      any kept in more { identical(kept, aimed) }
    }
  }

  positions = deal.positions()
  light.level_stays_enough(setup, other, plane.most_at_ends(positions))
  light.level_stays_enough(setup, other, faintest * ceiling)
  equal = plane.equal_shares(positions)
  climbs_as_far(setup, other, plane, positions, equal, :turned, 0.0, ceiling, halvings)
  climbs_as_far(setup, other, plane, positions, equal, :at_end, 0.0, ceiling, halvings)
}

proof fn climbs_as_far(
  setup: Setup,
  other: Setup,
  plane: Plane,
  positions: [F64],
  equal: [Aimed],
  start: Start,
  low: F64,
  high: F64,
  steps: Size,
) {
  require setup.is_no_brighter_than(other), equal.size == positions.size
  decreases steps
  claim if climb(setup, plane, positions, equal, start, low, high, steps) returns fewer
      and climb(other, plane, positions, equal, start, low, high, steps) returns more {
    every aimed in fewer {
      any kept in more { identical(kept, aimed) }
    }
  }

  if steps > 0 {
    level = (low + high) / 2.0
    light.level_stays_enough(setup, other, plane.overshoot(positions) * high)
    climbs_as_far(setup, other, plane, positions, equal, start, low, level, steps - 1)
    climbs_as_far(setup, other, plane, positions, equal, start, level, high, steps - 1)
  }
}

pub proof fn same_lamps(setup: Setup, other: Setup, deal: Deal, aims: [Int]) {
  require setup.is_no_brighter_than(other)
  claim identical(deal.hang(setup, aims), deal.hang(other, aims))
}

pub proof fn keeps_its_guesses(setup: Setup, other: Setup, count: LampCount, shortage: Shortage) {
  require setup.is_lit_like(other), setup.is_no_freer_than(other), count > 0
  claim if guesses(setup, count, shortage) returns fewer
      and guesses(other, count, shortage) returns more {
    every guess in fewer {
      any kept in more { identical(kept, guess) }
    }
  }

  same_plane(setup, other)
  keeps_all_deals(setup, other, Plane.of(setup), count)
}

proof fn keeps_all_deals(setup: Setup, other: Setup, plane: Plane, count: LampCount) {
  require setup.is_lit_like(other), setup.is_no_freer_than(other), count > 0
  claim if all_deals(setup, plane, count) returns fewer
      and all_deals(other, plane, count) returns more {
    every deal in fewer {
      any kept in more { identical(kept, deal) }
    }
  }

  dealing.keeps_its_rows(setup.hall.places, other.hall.places, setup.stands_for(count))
  prove every row in rows_for(setup, count) {
    every deal in deals(setup, row, count) {
      any kept in deals(other, row, count) { identical(kept, deal) }
    }
  }
}
