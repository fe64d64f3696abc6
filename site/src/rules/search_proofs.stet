// Shows that the search never looks at the lamps owned, their power or the circuit, and that the
// search for a spacing doesn't look at what a stand may carry either. There's a lemma for each
// level of it, from the top down.
part of search

// The number of lamps that covering takes doesn't depend on how many may be used.
pub proof fn lamps_needed_ignores_limits(setup: Setup, other: Setup) {
  require setup.differs_only_in_limits(other)
  claim if lamps_needed(setup) returns one and lamps_needed(other) returns another {
    one == another
  }

  needs_no_more_lamps(setup, other)
  needs_no_more_lamps(other, setup)
}

// Nor does the middle that's found, or where the lamps go for a span.
pub proof fn rigs_ignore_limits(setup: Setup, other: Setup, count: LampCount) {
  require setup.is_lit_like(other)
  claim identical(middle_span(setup, count), middle_span(other, count))
  claim every span: Int {
    identical(rig.arrange(setup, count, span), rig.arrange(other, count, span))
  }

  halving_ignores_limits(setup, other, Beam.of(setup.company), count, 0, setup.hall.stage_width / 2)
}

proof fn halving_ignores_limits(
  setup: Setup,
  other: Setup,
  beam: Beam,
  count: LampCount,
  too_small: Size,
  enough: Size,
) {
  require setup.is_lit_like(other), too_small < enough <= setup.hall.stage_width / 2
  decreases enough - too_small
  claim identical(
    narrow_margin(setup, beam, count, too_small, enough),
    narrow_margin(other, beam, count, too_small, enough),
  )

  if enough - too_small > 1 {
    margin = (too_small + enough) / 2
    widest = widest_spacing(setup, count)
    spacing_ignores_limits(setup, other, beam, count, margin, widest, 0, widest)
    halving_ignores_limits(setup, other, beam, count, too_small, margin)
    halving_ignores_limits(setup, other, beam, count, margin, enough)
  }
}

proof fn spacing_ignores_limits(
  setup: Setup,
  other: Setup,
  beam: Beam,
  count: LampCount,
  margin: Size,
  wanted: Spacing,
  least: Spacing,
  most: Spacing,
) {
  require setup.is_lit_like(other), 2 * margin < setup.hall.stage_width, least <= most
  decreases most - least
  claim find_spacing(setup, beam, count, margin, wanted, least, most)
    == find_spacing(other, beam, count, margin, wanted, least, most)

  if least == most {
    lights_ignores_limits(setup, other, beam, count, margin, least * count)
  } else {
    middle = (least + most) / 2
    sweeping_ignores_limits(setup, other, beam, count, margin, least * count, most * count)
    spacing_ignores_limits(setup, other, beam, count, margin, wanted, least, middle)
    spacing_ignores_limits(setup, other, beam, count, margin, wanted, middle + 1, most)
  }
}

proof fn sweeping_ignores_limits(
  setup: Setup,
  other: Setup,
  beam: Beam,
  count: LampCount,
  margin: Size,
  narrow: Int,
  wide: Int,
) {
  require setup.is_lit_like(other)
  claim may_light(setup, beam, count, margin, narrow, wide)
    == may_light(other, beam, count, margin, narrow, wide)

  same_rig(setup, other, count, wide)
  same_weak_spots(setup, other, beam, count, margin, narrow, wide)
}

proof fn lights_ignores_limits(
  setup: Setup,
  other: Setup,
  beam: Beam,
  count: LampCount,
  margin: Size,
  span: Int,
) {
  require setup.is_lit_like(other), 2 * margin < setup.hall.stage_width
  claim lights(setup, beam, count, margin, span) == lights(other, beam, count, margin, span)

  last = setup.hall.stage_width - 1 - margin
  runs_ignore_limits(setup, other, beam, rig.arrange(setup, count, span), margin, last)
}

proof fn runs_ignore_limits(
  setup: Setup,
  other: Setup,
  beam: Beam,
  lamps: [Lamp],
  first: Size,
  last: Size,
) {
  require setup.is_lit_like(other), first <= last < setup.hall.stage_width
  decreases last - first
  claim are_lit(setup, beam, lamps, first, last) == are_lit(other, beam, lamps, first, last)

  if first < last {
    runs_ignore_limits(setup, other, beam, lamps, first, (first + last) / 2)
    runs_ignore_limits(setup, other, beam, lamps, (first + last) / 2 + 1, last)
  }
}

// Where the lamps go depends on nothing but the lengths and the number of stands.
pub spec fn have_same_lengths(setup: Setup, other: Setup) -> Bool {
  other.hall == Hall { ..setup.hall, amps: other.hall.amps, places: other.hall.places }
    and other.company.face_height == setup.company.face_height
    and other.company.stands == setup.company.stands
}

pub proof fn same_rig(setup: Setup, other: Setup, count: LampCount, span: Int) {
  require have_same_lengths(setup, other)

  spec lamps = rig.arrange(setup, count, span)
  claim identical(lamps, rig.arrange(other, count, span))
  claim rig.has_room(setup, lamps) == rig.has_room(other, lamps)
}

proof fn same_weak_spots(
  setup: Setup,
  other: Setup,
  beam: Beam,
  count: LampCount,
  margin: Size,
  narrow: Int,
  wide: Int,
) {
  require have_same_lengths(setup, other)

  spec sweeps = rig.sweeps(setup, count, narrow, wide)
  claim identical(sweeps, rig.sweeps(other, count, narrow, wide))
  claim weak_spots(setup, beam, sweeps, margin) == weak_spots(other, beam, sweeps, margin)

  same_rig(setup, other, count, narrow)
  same_rig(setup, other, count, wide)
}
