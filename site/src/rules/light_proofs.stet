// Shows that each kind of reading that's lit stays lit when there's more light.
part of light

proof fn stays_lit(setup: Setup, other: Setup, reading: Reading) {
  require setup.is_no_brighter_than(other)
  claim if reading.at_brightness(setup.company).is_lit(setup.company) {
    reading.at_brightness(other.company).is_lit(other.company)
  }

  (before, after) = (setup.company, other.company)
  stays_enough(reading.lux, before.lumens, after.lumens, before.lux_needed, after.lux_needed)
}

pub proof fn level_stays_enough(setup: Setup, other: Setup, level: F64) {
  require setup.is_no_brighter_than(other)
  claim if is_enough(setup.company, level) { is_enough(other.company, level) }

  stays_lit(setup, other, Reading { lux: level })
}

proof fn stays_enough(lux: F64, lumens: Int, more: Int, needed: Int, less: Int) {
  require 100 <= lumens <= more <= 30_000, 10 <= less <= needed <= 1500
  claim if F64(lumens) * lux >= F64(needed) { F64(more) * lux >= F64(less) }
}

pub proof fn face_stays_lit(setup: Setup, other: Setup, beam: Beam, lamps: [Lamp], face: Point) {
  require setup.is_no_brighter_than(other)
  claim if measure(setup, beam, lamps, face).is_lit(setup.company) {
    measure(other, beam, lamps, face).is_lit(other.company)
  }

  stays_lit(setup, other, add_up(beam, lamps, face))
}

pub proof fn least_stays_lit(
  setup: Setup,
  other: Setup,
  beam: Beam,
  lamps: [Lamp],
  left: Point,
  right: Point,
) {
  require setup.is_no_brighter_than(other)
  claim if least_between(setup, beam, lamps, left, right).is_lit(setup.company) {
    least_between(other, beam, lamps, left, right).is_lit(other.company)
  }

  stays_lit(setup, other, add_up_least(beam, lamps, left, right))
}

pub proof fn most_stays_lit(setup: Setup, other: Setup, beam: Beam, sweeps: [Sweep], face: Point) {
  require setup.is_no_brighter_than(other)
  claim if most_from(setup, beam, sweeps, face).is_lit(setup.company) {
    most_from(other, beam, sweeps, face).is_lit(other.company)
  }

  stays_lit(setup, other, add_up_most(beam, sweeps, face))
}
