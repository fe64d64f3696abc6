import ../helpers { steep_hall, yeoville }
import ./setup { Company }

test "each remedy is the smallest round change that closes the gaps" {
  // On one stand, two lamps fan out over 60°. That takes in 8 m at a throw of 6.93 m, or 5.24 m to
  // the stage. At the throw of 5 m a wider fan is too dim at its ends, and a stand each needs
  // patches of 4 m, or an angle of 43.6°. A stand that's tall enough leaves the faces too dim.
  setup = Setup { company: Company { lamps: 2, lux_needed: 90 }, hall: steep_hall }
  expect remedies(setup) == [
    Remedy { adjustable: :distance, amount: 550 },
    Remedy { adjustable: :beam_angle, amount: 45 },
  ]
}

test "a change is offered even if only a few spacings then cover" {
  setup = Setup { company: Company { lumens: 2000, beam_angle: 32 }, hall: yeoville }
  expect not Plan(setup).is_covered()
  expect remedies(setup).has(Remedy { adjustable: :beam_angle, amount: 30 })
}

test "a change that would leave the faces too dim isn't offered" {
  expect remedies(Setup { company: Company { lamps: 2, lux_needed: 300 }, hall: steep_hall })
    .is_empty()
}

test "nothing helps without a lamp" {
  expect remedies(Setup { company: Company { lamps: 0 }, hall: steep_hall }).is_empty()
}

type FewLamps = Int where 0 <= it <= 6

test "a beam angle is offered whenever a round one would cover" (entered: Setup, lamps: FewLamps) {
  var setup = entered
  setup.company.lamps = lamps
  others =
    List.filled_by(24, index => 5 * index + 5).filter(angle => angle != setup.company.beam_angle)
  expect remedies(setup).any(remedy => remedy.adjustable == :beam_angle) == others.any(
    amount => has_enough_lamps(Remedy { adjustable: :beam_angle, amount }.applied_to(setup))
  )
}
