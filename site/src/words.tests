import ./helpers { Aisled, Likely }
import ./rules/outline
import ./rules/plan { Shortage }
import ./rules/setup { Company, Hall }

// Low stands and wide beams often light the hall's floor, and pass over the stage's.
data LowRig {
  stand_height: Int where 20 <= it <= 250,
  stage_height: Int where 0 <= it <= 150,
  distance: Int where 100 <= it <= 600,
  wall_gap: Int where 50 <= it <= 1000,
  beam_angle: Int where 20 <= it <= 120,
}

test "ovals are said to be cut off by the wall just when each one runs up to it" (rig: LowRig) {
  LowRig { stand_height, stage_height, distance, wall_gap, beam_angle } = rig
  hall = Hall { stage_width: 400, stand_height, stage_height, distance, wall_gap }
  scene = Scene.of(Plan(Setup { company: Company { beam_angle }, hall }), 0)
  wall = F64(hall.actors_depth + wall_gap) / 100.0
  reach_wall = scene.throws.all(throw => {
    (_, far) = outline.extent(throw.pools.hall_floor + throw.pools.stage_floor, point => point.y)
      else return false
    far.is_near(wall, 1e-6)
  })

  expect ovals(scene).ends_with("cut off by the wall") == reach_wall
}

test "more stands are named just when they'd cover the stage, and it's the fewest" (
  likely: Likely,
  shortage: Shortage,
) {
  set_time_limit(5m)
  var setup = likely.setup()
  setup.hall.stage_width += 200

  // No likely company has lamps for a sixth stand.
  plans = List.filled_by(6, index => Plan(setup.on_stands(index + 1), shortage: shortage))
  for plan in plans {
    if not plan.is_covered() and plans.find_where(other => other.is_covered()) is some(index) {
      expect reason(plan).ends_with(". Your lamps would cover it on {index + 1} stands.")
    } else {
      expect not reason(plan).contains("Your lamps")
    }
  }
}

const anywhere = " Your lamps would cover it if the stands could go anywhere."

test "with places, the advice on stands, on places and on spare lamps is true" (
  aisled: Aisled,
  shortage: Shortage,
) {
  set_time_limit(5m)
  setup = aisled.setup()
  plan = Plan(setup, shortage: shortage)
  if plan.is_covered() { return }
  said = reason(plan)
  expect said.ends_with(anywhere) == Plan(setup.at_places([])).is_covered()

  plans = List.filled_by(6, index => Plan(setup.on_stands(index + 1)))
  if plans.find_where(other => other.is_covered()) is some(index) {
    expect said.contains(". Your lamps would cover it on {index + 1} stands.")
  } else {
    expect not said.contains("would cover it on")
  }

  // Taking each place that's a meter past the last one taken fits in the most stands.
  var taken = List<Int>()
  for place in setup.hall.places.sorted() {
    if taken.all(left => place - left >= 100) { taken.push(place) }
  }

  usable = min(taken.size, setup.company.stands)
  carried = min(usable * setup.company.lamps_per_stand, 24)
  expect (plan.needed is none) == said.starts_with("On {stands(usable)}, even {lamps(carried)} w")
  spare = min(carried, setup.lamps_allowed()) - plan.lamps.size
  expect said.contains(if spare > 0 { "Leaving out {lamps(spare)} " } else { "Leaving" })
    == (spare > 0)
}
