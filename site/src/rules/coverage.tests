import ../helpers { steep_hall }
import ./rig
import ./setup { Hall, LampCount }

test "passing runs of spots at once agrees with reading each one" (setup: Setup, count: LampCount) {
  lamps = rig.arrange(setup, count, setup.hall.stage_width)
  beam = Beam.of(setup.company)
  width = setup.hall.stage_width
  (first, last) = each((0, width - 1), (width / 4, width / 2), (width / 2 - 9, width / 2 + 9))
  least = List
      .filled_by(last - first + 1, index => reading_at(setup, beam, lamps, first + index).lux)
      .min()
    else panic("a run has a spot")

  // The needs just below and above the dimmest spot are the hardest to tell apart.
  var asked = setup
  asked.company.lux_needed = (least.floor().to_int_clamped() + each(0, 1)).clamp(10, 1500)
  expect are_lit(asked, beam, lamps, first, last) == (least >= F64(asked.company.lux_needed))
}

test "a gap of one centimeter between two beams is found" {
  // The throw is 5 m, so the patches are 2.679 m wide. The lamps are 2.69 m apart, and the middle
  // of an odd number of spots is on the center line.
  setup = Setup { hall: Hall { ..steep_hall, stage_width: 501 } }
  lamps = rig.arrange(setup, 2, 538)
  beam = Beam.of(setup.company)
  expect are_lit(setup, beam, lamps, 0, 249) and are_lit(setup, beam, lamps, 251, 500)
  expect not are_lit(setup, beam, lamps, each(0..=250), 500)
}
