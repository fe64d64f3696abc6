// Judges the light that some lamps put on the actors' line. Both searches and the plan go by this.
import ./light { Beam, Lamp, Reading }
import ./setup { Setup }
import ./space
import ./stretch { Stretch, stretches_where }

part coverage_proofs

pub fn reading_at(setup: Setup, beam: Beam, lamps: [Lamp], spot: Int) -> Reading {
  light.measure(setup, beam, lamps, space.face_at(setup, space.spot_x(setup, spot)))
}

pub fn readings_of(setup: Setup, lamps: [Lamp]) -> List<Reading> {
  beam = Beam.of(setup.company)
  List.filled_by(setup.hall.stage_width, spot => reading_at(setup, beam, lamps, spot))
}

pub fn dark_in(setup: Setup, readings: [Reading]) -> List<Stretch> {
  stretches_where(readings.map(reading => not reading.is_lit(setup.company)))
}

pub fn count_dark(setup: Setup, readings: [Reading]) -> Int {
  readings.count(reading => not reading.is_lit(setup.company))
}

// Whether every face is lit.
pub fn covers(setup: Setup, lamps: [Lamp]) -> Bool {
  claim result == every spot in 0..setup.hall.stage_width {
    reading_at(setup, Beam.of(setup.company), lamps, spot).is_lit(setup.company)
  }

  beam = Beam.of(setup.company)
  for spot in 0..setup.hall.stage_width {
    if not reading_at(setup, beam, lamps, spot).is_lit(setup.company) { return false }
  }

  true
}

// Whether the spots from `first` to `last` are all lit. It passes a whole run of spots at once
// where it can, and so is far quicker than `covers`, which has the last word.
pub fn are_lit(setup: Setup, beam: Beam, lamps: [Lamp], first: Size, last: Size) -> Bool {
  require first <= last < setup.hall.stage_width
  decreases last - first
  claim result or any spot in first..=last {
    not reading_at(setup, beam, lamps, spot).is_lit(setup.company)
  }

  if first == last {
    return reading_at(setup, beam, lamps, first).is_lit(setup.company)
  }

  left = space.face_at(setup, space.spot_x(setup, first))
  right = space.face_at(setup, space.spot_x(setup, last))
  if light.least_between(setup, beam, lamps, left, right).is_lit(setup.company) { return true }
  middle = (first + last) / 2
  are_lit(setup, beam, lamps, first, middle) and are_lit(setup, beam, lamps, middle + 1, last)
}

// The same as `covers`, but quicker to say no, above all if the spot `weakest` is dark.
pub fn lights_all(setup: Setup, beam: Beam, lamps: [Lamp], weakest: Size) -> Bool {
  proved require identical(beam, Beam.of(setup.company))
  claim result == covers(setup, lamps)

  width = setup.hall.stage_width
  (weakest >= width or reading_at(setup, beam, lamps, weakest).is_lit(setup.company))
    and are_lit(setup, beam, lamps, 0, width - 1)
    and covers(setup, lamps)
}
