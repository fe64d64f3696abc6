import ../helpers { steep_hall }
import ./setup { Company, Hall }

// Two beams can leave a seam that's too thin to fall on a reading, so each lamp may gain or lose a
// centimeter by luck. The margins are whole centimeters too.
fn luck(lamps: Int) -> Int { lamps + 2 }

type FewLamps = Int where 1 <= it <= 5
type NarrowAngle = Int where 5 <= it <= 20

test "bright lamps light a middle as wide as their beams side by side" (
  lamps: FewLamps,
  beam_angle: NarrowAngle,
) {
  // At a throw of 5 m, that's a patch from each stand, or all the angles in one fan.
  half = F64(beam_angle).to_radians() / 2.0
  (stands, expected) =
    each((lamps, F64(lamps) * 1000.0 * half.tan()), (1, 1000.0 * (F64(lamps) * half).tan()))
  company = Company { lamps, stands, beam_angle, lumens: 30_000, lux_needed: 10 }
  setup = Setup { company, hall: Hall { ..steep_hall, stage_width: 1500 } }
  if stands > 1 and 1000.0 * half.tan() < 99.0 {
    // These patches would only meet if their stands were under a meter apart.
    expect middle_trial(setup, lamps) is none
    return
  }

  middle = middle_trial(setup, lamps) else panic("these lamps can light a middle")
  [left, right] = dark_in(setup, middle.readings) else panic("just the two ends are dark")
  expect left.length() == right.length()
  expect F64(Int(right.from) - left.to).is_near(expected, F64(luck(lamps)))
}
