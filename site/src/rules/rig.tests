import ../helpers { steep_hall }
import ./setup { StandCount }

fn with_stands(stands: StandCount) -> Setup { Setup { hall: steep_hall }.on_stands(stands) }

test "with a stand each, lamps are evenly spaced and point straight ahead" {
  lamps = arrange(with_stands(6), 4, 800)
  expect lamps.map(lamp => lamp.at.x) == [-3.0, -1.0, 1.0, 3.0]
  expect lamps.all(lamp => lamp.aim.x == lamp.at.x and lamp.pan() == 0.0)
}

test "lamps on one stand divide its angle equally" {
  // Ten meters take up 90°, so two lamps aim 22.5° to each side, and 5 m × tan 22.5° is 2.07 m.
  lamps = arrange(with_stands(1), 2, 1000)
  expect lamps.map(lamp => lamp.at.x) == [0.0, 0.0]
  expect lamps.map(lamp => lamp.aim.x.to_fixed(2)) == ["-2.07", "2.07"]
}

test "a stand with more lamps takes a wider share" {
  lamps = arrange(with_stands(3), 4, 800)
  expect lamps.map(lamp => lamp.stand) == [0, 1, 1, 2]
  expect lamps.map(lamp => lamp.at.x) == [-3.0, 0.0, 0.0, 3.0]
}

test "lamps go from left to right, and no stand is skipped" (setup: Setup, count: LampCount) {
  lamps = arrange(setup, count, 800)
  for index in 1..lamps.size {
    expect lamps[index - 1].aim.x < lamps[index].aim.x
    expect lamps[index].stand - lamps[index - 1].stand is 0 | 1
  }
}

test "each stand faces the middle of its lamps' share" (setup: Setup, count: LampCount) {
  lamps = arrange(setup, count, 1200)
  var share_start = -6.0
  for stand in 0..min(count, setup.company.stands) {
    on_it = lamps.filter(lamp => lamp.stand == stand)
    expect count / setup.company.stands <= on_it.size <= count.ceil_div(setup.company.stands)
    share = 12.0 * F64(on_it.size) / F64(count)
    expect on_it[0].at.x.is_near(share_start + share / 2.0, 0.005 + 1e-9)
    expect on_it.all(lamp => share_start < lamp.aim.x < share_start + share)
    share_start += share
  }
}
