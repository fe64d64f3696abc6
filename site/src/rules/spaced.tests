test "no spacing in a range gives a face more than the range's sweeps allow" (
  setup: Setup,
  count: LampCount,
  picks: (Spacing, Spacing, Spacing),
) {
  spacings =
    [picks.0, picks.1, picks.2].map(pick => pick % (widest_spacing(setup, count) + 1)).sorted()
  (beam, lamps) = (Beam.of(setup.company), rig.arrange(setup, count, spacings[1] * count))

  // The narrowest range leaves the least slack for rounding.
  (least, most) = each((spacings[0], spacings[2]), (max(spacings[1] - 1, 0), spacings[1] + 1))
  sweeps = rig.sweeps(setup, count, least * count, most * count)
  expect rig.has_room(setup, rig.arrange(setup, count, most * count))
    or not rig.has_room(setup, lamps)
  for spot in 0..setup.hall.stage_width {
    face = space.face_at(setup, space.spot_x(setup, spot))
    expect coverage.reading_at(setup, beam, lamps, spot).lux
      <= light.most_from(setup, beam, sweeps, face).lux * (1.0 + 1e-12)
  }
}
