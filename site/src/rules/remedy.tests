import ./setup { Company, Hall }

const hall = Hall { distance: 300, actors_depth: 100, stand_height: 500, stage_height: 50 }

test "each remedy is the smallest round change that closes the gaps" {
  // Two lamps need patches of 4 m. At 30° that's a throw of 7.46 m, or 5.83 m to the stage. At the
  // throw of 5 m it's an angle of 43.6°. No stand is tall enough.
  setup = Setup { company: Company { lamps: 2, lux_needed: 90 }, hall }
  expect remedies(setup)
    == [Remedy { setting: :distance, amount: 600 }, Remedy { setting: :beam_angle, amount: 45 }]
}

test "a change that would leave the faces too dim isn't offered" {
  expect remedies(Setup { company: Company { lamps: 2, lux_needed: 300 }, hall }).is_empty()
}

test "nothing helps without a lamp" {
  expect remedies(Setup { company: Company { lamps: 0 }, hall }).is_empty()
}
