// Shows that a stage that's lit stays lit when there's more light, and is judged alike when there's
// just as much.
part of coverage

pub proof fn stays_covered(setup: Setup, other: Setup, lamps: [Lamp]) {
  require setup.is_no_brighter_than(other)
  claim if covers(setup, lamps) { covers(other, lamps) }

  prove every spot in 0..setup.hall.stage_width {
    if reading_at(setup, Beam.of(setup.company), lamps, spot).is_lit(setup.company) {
      reading_at(other, Beam.of(other.company), lamps, spot).is_lit(other.company)
    }
  } by {
    run_is_still_lit(setup, other, Beam.of(setup.company), lamps, spot, spot)
  }
}

pub proof fn run_is_still_lit(
  setup: Setup,
  other: Setup,
  beam: Beam,
  lamps: [Lamp],
  first: Size,
  last: Size,
) {
  require setup.is_no_brighter_than(other), first <= last < setup.hall.stage_width
  decreases last - first
  claim if are_lit(setup, beam, lamps, first, last) { are_lit(other, beam, lamps, first, last) }

  left = space.face_at(setup, space.spot_x(setup, first))
  right = space.face_at(setup, space.spot_x(setup, last))
  light.face_stays_lit(setup, other, beam, lamps, left)
  light.least_stays_lit(setup, other, beam, lamps, left, right)
  if first < last {
    run_is_still_lit(setup, other, beam, lamps, first, (first + last) / 2)
    run_is_still_lit(setup, other, beam, lamps, (first + last) / 2 + 1, last)
  }
}

pub proof fn same_runs_are_lit(
  setup: Setup,
  other: Setup,
  beam: Beam,
  lamps: [Lamp],
  first: Size,
  last: Size,
) {
  require setup.is_lit_like(other), first <= last < setup.hall.stage_width
  decreases last - first
  claim are_lit(setup, beam, lamps, first, last) == are_lit(other, beam, lamps, first, last)

  if first < last {
    same_runs_are_lit(setup, other, beam, lamps, first, (first + last) / 2)
    same_runs_are_lit(setup, other, beam, lamps, (first + last) / 2 + 1, last)
  }
}
