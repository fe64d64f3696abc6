// Shows that the search for a spacing never finds less when there's more light, and finds the same
// when there's just as much. For each of those there's a lemma for each level, from the top down.
part of spaced

pub proof fn still_has_span(setup: Setup, other: Setup, count: LampCount) {
  require setup.is_no_brighter_than(other)
  claim if covering_span(setup, count) is not none { covering_span(other, count) is not none }

  (beam, width) = (Beam.of(setup.company), setup.hall.stage_width)
  still_lights(setup, other, beam, count, width)
  still_finds(setup, other, beam, count, width / max(count, 1), 0, widest_spacing(setup, count))
}

proof fn still_finds(
  setup: Setup,
  other: Setup,
  beam: Beam,
  count: LampCount,
  wanted: Spacing,
  least: Spacing,
  most: Spacing,
) {
  require setup.is_no_brighter_than(other), least <= most
  decreases most - least
  claim if find_spacing(setup, beam, count, 0, wanted, least, most) is not none {
    find_spacing(other, beam, count, 0, wanted, least, most) is not none
  }

  if least == most {
    still_lights(setup, other, beam, count, least * count)
  } else {
    middle = (least + most) / 2
    still_may_light(setup, other, beam, count, least * count, most * count)
    still_finds(setup, other, beam, count, wanted, least, middle)
    still_finds(setup, other, beam, count, wanted, middle + 1, most)
  }
}

proof fn still_may_light(
  setup: Setup,
  other: Setup,
  beam: Beam,
  count: LampCount,
  narrow: Int,
  wide: Int,
) {
  require setup.is_no_brighter_than(other)
  claim if some_span_may_light(setup, beam, count, 0, narrow, wide) {
    some_span_may_light(other, beam, count, 0, narrow, wide)
  }

  sweeps = rig.sweeps(setup, count, narrow, wide)
  rig.same_rig(setup, other, count, wide)
  same_weak_spots(setup, other, beam, count, 0, narrow, wide)
  prove every face: space.Point {
    if light.most_from(setup, beam, sweeps, face).is_lit(setup.company) {
      light.most_from(other, beam, sweeps, face).is_lit(other.company)
    }
  } by {
    light.most_stays_lit(setup, other, beam, sweeps, face)
  }
}

proof fn still_lights(setup: Setup, other: Setup, beam: Beam, count: LampCount, span: Int) {
  require setup.is_no_brighter_than(other)
  claim if lights(setup, beam, count, 0, span) { lights(other, beam, count, 0, span) }

  lamps = rig.arrange(setup, count, span)
  coverage.run_is_still_lit(setup, other, beam, lamps, 0, setup.hall.stage_width - 1)
  coverage.stays_covered(setup, other, lamps)
}

// The middle that's found is the same, and so is where the lamps go for a span.
pub proof fn same_middle_span(setup: Setup, other: Setup, count: LampCount) {
  require setup.is_lit_like(other)
  claim identical(middle_span(setup, count), middle_span(other, count))
  claim every span: Int {
    identical(rig.arrange(setup, count, span), rig.arrange(other, count, span))
  }

  same_least_margin(setup, other, Beam.of(setup.company), count, 0, setup.hall.stage_width / 2)
}

proof fn same_least_margin(
  setup: Setup,
  other: Setup,
  beam: Beam,
  count: LampCount,
  too_small: Size,
  enough: Size,
) {
  require setup.is_lit_like(other), too_small < enough <= setup.hall.stage_width / 2
  decreases enough - too_small
  claim identical(
    span_for_least_margin(setup, beam, count, too_small, enough),
    span_for_least_margin(other, beam, count, too_small, enough),
  )

  if enough - too_small > 1 {
    margin = (too_small + enough) / 2
    widest = widest_spacing(setup, count)
    same_spacing(setup, other, beam, count, margin, widest, 0, widest)
    same_least_margin(setup, other, beam, count, too_small, margin)
    same_least_margin(setup, other, beam, count, margin, enough)
  }
}

proof fn same_spacing(
  setup: Setup,
  other: Setup,
  beam: Beam,
  count: LampCount,
  margin: Size,
  wanted: Spacing,
  least: Spacing,
  most: Spacing,
) {
  require setup.is_lit_like(other), 2 * margin < setup.hall.stage_width, least <= most
  decreases most - least
  claim find_spacing(setup, beam, count, margin, wanted, least, most)
    == find_spacing(other, beam, count, margin, wanted, least, most)

  if least == most {
    same_span_lights(setup, other, beam, count, margin, least * count)
  } else {
    middle = (least + most) / 2
    same_spans_may_light(setup, other, beam, count, margin, least * count, most * count)
    same_spacing(setup, other, beam, count, margin, wanted, least, middle)
    same_spacing(setup, other, beam, count, margin, wanted, middle + 1, most)
  }
}

proof fn same_spans_may_light(
  setup: Setup,
  other: Setup,
  beam: Beam,
  count: LampCount,
  margin: Size,
  narrow: Int,
  wide: Int,
) {
  require setup.is_lit_like(other)
  claim some_span_may_light(setup, beam, count, margin, narrow, wide)
    == some_span_may_light(other, beam, count, margin, narrow, wide)

  rig.same_rig(setup, other, count, wide)
  same_weak_spots(setup, other, beam, count, margin, narrow, wide)
}

proof fn same_span_lights(
  setup: Setup,
  other: Setup,
  beam: Beam,
  count: LampCount,
  margin: Size,
  span: Int,
) {
  require setup.is_lit_like(other), 2 * margin < setup.hall.stage_width
  claim lights(setup, beam, count, margin, span) == lights(other, beam, count, margin, span)

  last = setup.hall.stage_width - 1 - margin
  coverage.same_runs_are_lit(setup, other, beam, rig.arrange(setup, count, span), margin, last)
}

proof fn same_weak_spots(
  setup: Setup,
  other: Setup,
  beam: Beam,
  count: LampCount,
  margin: Size,
  narrow: Int,
  wide: Int,
) {
  require setup.is_laid_out_like(other)

  spec sweeps = rig.sweeps(setup, count, narrow, wide)
  claim identical(sweeps, rig.sweeps(other, count, narrow, wide))
  claim weak_spots(setup, beam, sweeps, margin) == weak_spots(other, beam, sweeps, margin)

  rig.same_rig(setup, other, count, narrow)
  rig.same_rig(setup, other, count, wide)
}
