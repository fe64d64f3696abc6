import ../helpers { steep_hall }
import ./setup { Hall }

test "passing runs of spots at once agrees with reading each one" (setup: Setup, count: LampCount) {
  lamps = rig.arrange(setup, count, setup.hall.stage_width)
  beam = Beam.of(setup.company)
  width = setup.hall.stage_width
  (first, last) = each((0, width - 1), (width / 4, width / 2), (width / 2 - 9, width / 2 + 9))
  least = List
      .filled_by(last - first + 1, index => reading_at(setup, beam, lamps, first + index).lux)
      .min()
    else panic("a run has a spot")

  // The needs just below and above the dimmest spot are the hardest to tell apart.
  var asked = setup
  asked.company.lux_needed = (least.floor().to_int_clamped() + each(0, 1)).clamp(10, 1500)
  expect are_lit(asked, beam, lamps, first, last) == (least >= F64(asked.company.lux_needed))
}

test "a gap of one centimeter between two beams is found" {
  // The throw is 5 m, so the patches are 2.679 m wide. The lamps are 2.69 m apart, and the middle
  // of an odd number of spots is on the center line.
  setup = Setup { hall: Hall { ..steep_hall, stage_width: 501 } }
  lamps = rig.arrange(setup, 2, 538)
  beam = Beam.of(setup.company)
  expect are_lit(setup, beam, lamps, 0, 249) and are_lit(setup, beam, lamps, 251, 500)
  expect not are_lit(setup, beam, lamps, each(0..=250), 500)
}

test "no spacing in a range gives a face more than the range's sweeps allow" (
  setup: Setup,
  count: LampCount,
  picks: (Spacing, Spacing, Spacing),
) {
  spacings =
    [picks.0, picks.1, picks.2].map(pick => pick % (widest_spacing(setup, count) + 1)).sorted()
  (beam, lamps) = (Beam.of(setup.company), rig.arrange(setup, count, spacings[1] * count))

  // The narrowest range leaves the least slack for rounding.
  (least, most) = each((spacings[0], spacings[2]), (max(spacings[1] - 1, 0), spacings[1] + 1))
  sweeps = rig.sweeps(setup, count, least * count, most * count)
  expect rig.has_room(setup, rig.arrange(setup, count, most * count))
    or not rig.has_room(setup, lamps)
  for spot in 0..setup.hall.stage_width {
    face = space.face_at(setup, space.spot_x(setup, spot))
    expect reading_at(setup, beam, lamps, spot).lux
      <= light.most_from(setup, beam, sweeps, face).lux * (1.0 + 1e-12)
  }
}
