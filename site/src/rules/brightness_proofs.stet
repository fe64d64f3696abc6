// Shows that the search never finds less when there's more light, or the stands are freer. There's
// a lemma for each level of it, from the top down.
part of search

pub proof fn needs_no_more_lamps(setup: Setup, other: Setup) {
  require setup.is_no_brighter_than(other), setup.is_no_freer_than(other)
  claim if lamps_needed(setup) is some(count) and lamps_needed(other) returns needed {
    needed is some(fewer) and fewer <= count
  }

  prove every count: LampCount {
    every stands: StandCount {
      if can_cover(other, count, stands) returns false { not can_cover(setup, count, stands) }
    }
  } by {
    still_covers(setup.on_stands(stands), other.on_stands(stands), count)
  }
}

proof fn still_covers(setup: Setup, other: Setup, count: LampCount) {
  require setup.is_no_brighter_than(other), setup.is_no_freer_than(other)
  claim if covering_lamps(other, count) returns none { covering_lamps(setup, count) is none }

  if count > 0 and setup.has_places() {
    placed.still_covers(setup, other, count)
  } else {
    still_has_span(setup, other, count)
  }
}

proof fn still_has_span(setup: Setup, other: Setup, count: LampCount) {
  require setup.is_no_brighter_than(other)
  claim if covering_span(setup, count) is not none { covering_span(other, count) is not none }

  (beam, width) = (Beam.of(setup.company), setup.hall.stage_width)
  still_lights(setup, other, beam, count, width)
  still_finds(setup, other, beam, count, width / max(count, 1), 0, widest_spacing(setup, count))
}

proof fn still_finds(
  setup: Setup,
  other: Setup,
  beam: Beam,
  count: LampCount,
  wanted: Spacing,
  least: Spacing,
  most: Spacing,
) {
  require setup.is_no_brighter_than(other), least <= most
  decreases most - least
  claim if find_spacing(setup, beam, count, 0, wanted, least, most) is not none {
    find_spacing(other, beam, count, 0, wanted, least, most) is not none
  }

  if least == most {
    still_lights(setup, other, beam, count, least * count)
  } else {
    middle = (least + most) / 2
    still_may_light(setup, other, beam, count, least * count, most * count)
    still_finds(setup, other, beam, count, wanted, least, middle)
    still_finds(setup, other, beam, count, wanted, middle + 1, most)
  }
}

proof fn still_may_light(
  setup: Setup,
  other: Setup,
  beam: Beam,
  count: LampCount,
  narrow: Int,
  wide: Int,
) {
  require setup.is_no_brighter_than(other)
  claim if may_light(setup, beam, count, 0, narrow, wide) {
    may_light(other, beam, count, 0, narrow, wide)
  }

  sweeps = rig.sweeps(setup, count, narrow, wide)
  same_rig(setup, other, count, wide)
  same_weak_spots(setup, other, beam, count, 0, narrow, wide)
  prove every face: space.Point {
    if light.most_from(setup, beam, sweeps, face).is_lit(setup.company) {
      light.most_from(other, beam, sweeps, face).is_lit(other.company)
    }
  } by {
    light.most_stays_lit(setup, other, beam, sweeps, face)
  }
}

proof fn still_lights(setup: Setup, other: Setup, beam: Beam, count: LampCount, span: Int) {
  require setup.is_no_brighter_than(other)
  claim if lights(setup, beam, count, 0, span) { lights(other, beam, count, 0, span) }

  lamps = rig.arrange(setup, count, span)
  run_is_still_lit(setup, other, beam, lamps, 0, setup.hall.stage_width - 1)
  stays_covered(setup, other, lamps)
}

pub proof fn stays_covered(setup: Setup, other: Setup, lamps: [Lamp]) {
  require setup.is_no_brighter_than(other)
  claim if covers(setup, lamps) { covers(other, lamps) }

  prove every spot in 0..setup.hall.stage_width {
    if reading_at(setup, Beam.of(setup.company), lamps, spot).is_lit(setup.company) {
      reading_at(other, Beam.of(other.company), lamps, spot).is_lit(other.company)
    }
  } by {
    run_is_still_lit(setup, other, Beam.of(setup.company), lamps, spot, spot)
  }
}

proof fn run_is_still_lit(
  setup: Setup,
  other: Setup,
  beam: Beam,
  lamps: [Lamp],
  first: Size,
  last: Size,
) {
  require setup.is_no_brighter_than(other), first <= last < setup.hall.stage_width
  decreases last - first
  claim if are_lit(setup, beam, lamps, first, last) { are_lit(other, beam, lamps, first, last) }

  left = space.face_at(setup, space.spot_x(setup, first))
  right = space.face_at(setup, space.spot_x(setup, last))
  light.face_stays_lit(setup, other, beam, lamps, left)
  light.least_stays_lit(setup, other, beam, lamps, left, right)
  if first < last {
    run_is_still_lit(setup, other, beam, lamps, first, (first + last) / 2)
    run_is_still_lit(setup, other, beam, lamps, (first + last) / 2 + 1, last)
  }
}
