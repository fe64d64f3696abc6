// Looks for arrangements that leave no dark gap.
import ./light { Beam, Lamp, Reading }
import ./rig
import ./setup { LampCount, Setup, most_lamps }
import ./space

const spread_steps = 4

pub fn reading_at(setup: Setup, beam: Beam, lamps: [Lamp], spot: Int) -> Reading {
  light.measure(setup, beam, lamps, space.face_at(setup, space.spot_x(setup, spot)))
}

// Whether every face is lit, apart from `margin` centimeters at each end of the line.
pub fn covers(setup: Setup, lamps: [Lamp], margin: Size) -> Bool {
  claim result == every spot in margin..setup.hall.stage_width - margin {
    reading_at(setup, Beam.of(setup.company), lamps, spot).is_lit(setup.company)
  }

  beam = Beam.of(setup.company)
  for spot in margin..setup.hall.stage_width - margin {
    if not reading_at(setup, beam, lamps, spot).is_lit(setup.company) { return false }
  }

  true
}

// Finds a span for `rig.arrange` at which `count` lamps cover the line, apart from the margins.
// Equal shares come first. But the ends of the line have no neighbor to help light them, so it then
// tries moving the lamps apart, until the outer ones are at the very ends.
pub fn covering_span(setup: Setup, count: LampCount, margin: Size = 0) -> F64? {
  claim if result is some(span) { covers(setup, rig.arrange(setup, count, span), margin) }

  width = space.meters(setup.hall.stage_width - 2 * margin)
  slack = if count > 1 { width / F64(count - 1) } else { 0.0 }
  for step in 0..=spread_steps {
    span = width + slack * F64(step) / F64(spread_steps)
    if covers(setup, rig.arrange(setup, count, span), margin) { return span }
  }

  none
}

// The fewest lamps that cover the whole stage, whether or not the company may use that many.
pub fn lamps_needed(setup: Setup) -> LampCount? {
  claim if result is some(count) { covering_span(setup, count) is not none }
  claim every fewer in 1..(result else most_lamps + 1) { covering_span(setup, fewer) is none }

  for count in 1..=most_lamps {
    if covering_span(setup, count) is not none { return count }
  }

  none
}

// For too few lamps, finds the span that lights a wide stretch in the middle without a gap. It
// narrows down the dark margin by halves.
pub fn middle_span(setup: Setup, count: LampCount) -> F64? {
  var too_small: Size = 0, enough: Size = setup.hall.stage_width / 2
  var best: F64? = none
  while enough - too_small > 1 {
    margin = (too_small + enough) / 2
    if covering_span(setup, count, margin: margin) is some(span) {
      (enough, best) = (margin, span)
    } else {
      too_small = margin
    }
  }

  best
}
