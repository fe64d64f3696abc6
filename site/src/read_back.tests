// Reads a page back, and compares it with its plan. It takes the lamps' places and the readings
// from the plan, and works out the rest without the code that writes or draws them.
import test_tabs { BrowserTab, css }
import ./helpers { Column, bounds, column, dots, figure, number, plain_reading, verdict }
import ./rules/light { Lamp }
import ./rules/plan { Plan }
import ./rules/scene { Scene }
import ./rules/setup { Setup }
import ./rules/space

pub fn expect_shown(tab: BrowserTab, plan: Plan) {
  expect_verdict(tab, plan)
  expect_sheet(tab, plan)
  expect_stands_apart(tab)
  if not light.are_faces_hidden(plan.setup) { expect_dark_as_rigged(tab, plan.setup) }
  expect_graph(tab, plan)
  expect_front(tab, plan)
  expect_overhead(tab, plan)
}

fn in_meters(centimeters: Int) -> Text { "{centimeters / 100}.{(centimeters % 100).zero_pad(2)}" }

// How many centimeters x is from the stage's left end.
fn on_tape(plan: Plan, x: F64) -> F64 { x * 100.0 + F64(plan.setup.hall.stage_width) / 2.0 }

fn parse(text: Str) -> F64 {
  text.replace("−", "-").to_float() else panic("{text} isn't a number")
}

fn centimeters(length: Str) -> F64 { parse(length.replace(" m", "")) * 100.0 }

fn degrees(angle: Str, positive: Str, negative: Str, zero: Str) -> F64 {
  if angle == zero { return 0.0 }
  (size, way) = angle.cut_text("° ")
  expect way == positive or way == negative
  if way == positive { parse(size) } else { -parse(size) }
}

// A figure is given to the nearest centimeter or degree.
fn rounds_to(exact: F64, shown: F64) -> Bool { exact.is_near(shown, 0.5 + 1e-6) }

fn expect_verdict(tab: BrowserTab, plan: Plan) {
  dark = plan.dark.sum(stretch => Int(stretch.to) - stretch.from)
  [headline, reason] = verdict(tab) else panic("a verdict has two lines")
  if dark == 0 {
    dimmest = plan.readings.map(reading => reading.lux.floor().to_int_clamped()).min() else 0
    covering = if plan.has_solo { plan.lamps.size - 1 } else { plan.lamps.size }
    expect headline.starts_with("{covering} lamp") and headline.ends_with(" the stage")
    expect reason.ends_with(" at least {dimmest.with_commas()} lux.")
  } else if dark == plan.setup.hall.stage_width {
    expect headline == "The whole stage is dark"
  } else {
    expect headline == "{in_meters(dark)} m of the stage stays dark"
  }

  if dark > 0 and plan.needed is some(count) {
    expect reason.starts_with("Covering it takes {count} lamp")
  }

  watts = plan.lamps.size * plan.setup.company.watts
  expect figure(tab, :load) == "{watts.with_commas()} W"
}

fn expect_sheet(tab: BrowserTab, plan: Plan) {
  (hall, company) = (plan.setup.hall, plan.setup.company)
  expect tab.texts(css(".sheet header p"))[0].starts_with(
    "Set the stands {in_meters(hall.distance)} m from the stage, with the lamps "
      + "{in_meters(hall.stand_height)} m high. Aim at someone who stands "
      + "{in_meters(hall.actors_depth)} m behind"
  )

  expect tab.texts(css(".sheet header p")).get(1)
    == "This plan is for a stage {in_meters(hall.stage_width)} m wide, faces "
      + "{in_meters(company.face_height)} m above it, and lamps of {company.beam_angle}° and "
      + "{company.lumens.with_commas()} lm."

  limit = company.lamps_per_stand
  expect tab.texts(css(".sheet header p")).get(2)
    == "Hang no more than {limit} {if limit == 1 { "lamp" } else { "lamps" }} on a stand."

  if plan.lamps.is_empty() { return }
  stands = column(tab, :stand)
  expect stands.all(stand => stands.count(other => other == stand) <= limit)
  cells = tab.texts(css(".sheet tbody td"))
  expect cells.size == 7 * plan.lamps.size
  expect tab.has_text(css(".sheet header"), "A minus means")
    == cells.any(cell => cell.contains("−"))
  run = F64(hall.distance + hall.actors_depth)
  drop = F64(hall.stand_height - hall.stage_height - company.face_height)
  for index, lamp in plan.lamps {
    [name, stand, place, aim, tilt, turn, patch] = cells[7 * index..7 * index + 7] else never
    (at, target) = (on_tape(plan, lamp.at.x), on_tape(plan, lamp.aim.x))
    is_solo = plan.has_solo and index + 1 == plan.lamps.size
    expect name == if is_solo { "Solo" } else { "Lamp {index + 1}" }
    expect stand == "{lamp.stand + 1}"
    expect at.is_near(centimeters(place), 1e-6) and target.is_near(centimeters(aim), 1e-6)
    if hall.places.is_empty() {
      expect 0.0 <= centimeters(place) <= F64(hall.stage_width) + 1e-6
    } else {
      expect hall.places.any(listed => F64(listed).is_near(centimeters(place), 1e-6))
    }

    aside = target - at
    expect rounds_to(
      drop.atan2(run.hypot(aside)).to_degrees(),
      degrees(tilt, "down", "up", "level"),
    )
    expect rounds_to(
      aside.atan2(run).to_degrees(),
      degrees(turn, "right", "left", "straight ahead"),
    )

    if light.are_faces_hidden(plan.setup) {
      expect patch == "none"
      continue
    }

    // The beam's edges are half its angle to each side, in the plane of the lamps and the faces.
    (from, some(to)) = patch.cut_text("–") else panic("{patch} isn't a stretch")
    for (side, shown) in [(-0.5, from), (0.5, to)] {
      angle = aside.atan2(run.hypot(drop)).to_degrees() + side * F64(company.beam_angle)
      edge = at + run.hypot(drop) * angle.clamp(-89.999, 89.999).to_radians().tan()
      expect rounds_to(edge.clamp(0.0, F64(hall.stage_width)), centimeters(shown))
    }
  }
}

fn lengths_in(tab: BrowserTab, which: Column) -> List<F64> {
  column(tab, which).map(length => centimeters(length).round())
}

pub fn listed_dark(tab: BrowserTab) -> List<(F64, F64)> {
  tab.texts(css(".gaps li")).map(item => {
    (from, some(to)) = item.cut(',').0.cut_text("–") else panic("{item} isn't a stretch")
    (centimeters(from).round(), centimeters(to).round())
  })
}

pub fn expect_stands_apart(tab: BrowserTab) {
  (stands, positions) = (column(tab, :stand), lengths_in(tab, :stand_at))
  names = column(tab, :lamp)
  for row in 1..stands.size {
    if names[row] == "Solo" {
      expect stands[..row].find(stands[row]) is some(other) and positions[other] == positions[row]
      continue
    }

    expect stands[row] == stands[row - 1] or positions[row] - positions[row - 1] >= 100.0
  }
}

// Puts up lamps by the sheet's figures alone, and expects the dark stretches that the page lists.
pub fn expect_dark_as_rigged(tab: BrowserTab, setup: Setup) {
  center = F64(setup.hall.stage_width) / 2.0
  (positions, aims) = (lengths_in(tab, :stand_at), lengths_in(tab, :aim_at))
  lamps = List.filled_by(positions.size, row => {
    (place, aim) = ((positions[row] - center) / 100.0, (aims[row] - center) / 100.0)
    Lamp(row, space.stand_top(setup, place), space.face_at(setup, aim))
  })

  listed = listed_dark(tab)
  for spot in 0..setup.hall.stage_width {
    middle = F64(spot) + 0.5
    reading = plain_reading(setup, lamps, (middle - center) / 100.0) else continue
    is_dark = reading.lux < F64(setup.company.lux_needed)
    expect (spot, is_dark) == (spot, listed.any(((from, to)) => from < middle < to))
  }
}

// The marks come just after `line`, in a picture where the stage runs from `left` to `right`.
// Returns the y of each mark's middle.
fn expect_marks(
  tab: BrowserTab,
  plan: Plan,
  picture: Str,
  line: Str,
  left: F64,
  right: F64,
) -> List<F64> {
  expect tab.count(css("{picture} .gap")) == plan.dark.size
  scale = (right - left) / F64(plan.setup.hall.stage_width)
  var levels = List<F64>()
  for index, stretch in plan.dark {
    mark = "{picture} {line}{" + .gap".repeat(index + 1)}"
    (x, width) = (number(tab, mark, "x"), number(tab, mark, "width"))
    expect x.is_near(left + F64(stretch.from) * scale, 1e-6)
    expect (x + width).is_near(left + F64(stretch.to) * scale, 1e-6)
    expect number(tab, mark, "height") >= 10.0
    levels.push(number(tab, mark, "y") + number(tab, mark, "height") / 2.0)
  }

  levels
}

// The left end, the y and the right end of a level line.
fn level_line(tab: BrowserTab, selector: Str) -> (F64, F64, F64) {
  path = tab.attribute(css(selector), "d") else panic("{selector} isn't a path")
  [left, y, right] = path.replace("M", "").replace("H", " ").split(' ').list().map(parse)
    else panic("{path} isn't a level line")
  (left, y, right)
}

fn expect_graph(tab: BrowserTab, plan: Plan) {
  listed = tab.texts(css(".gaps li")).map(item => Text(item.cut(',').0))
  expect listed == plan.dark.map(stretch => "{in_meters(stretch.from)}–{in_meters(stretch.to)} m")

  (left, needed_y, right) = level_line(tab, "#graph .needed")
  _ = expect_marks(tab, plan, "#graph", ".area", left, right)

  // The line for what a face needs gives the scale, and no light is at y = 220. Each dot stands for
  // up to five spots, and is written to a tenth of a unit.
  units_a_lux = (220.0 - needed_y) / F64(plan.setup.company.lux_needed)
  spots = plan.readings.size
  curve = dots(tab, "#graph .total")
  expect curve.size == min(spots, 500)
  for (x, y) in curve {
    spot = ((x - left) / (right - left) * F64(spots)).floor().to_int_clamped(0, spots - 1)
    nearby = plan.readings[max(spot - 3, 0)..min(spot + 4, spots)]
    expect nearby.any(reading => (220.0 - reading.lux * units_a_lux).is_near(y, 0.06))
    expect y >= 220.0 - plan.readings[spot].lux * units_a_lux - 0.06
  }
}

fn expect_front(tab: BrowserTab, plan: Plan) {
  (left, y, right) = level_line(tab, "#front .face-line")
  expect expect_marks(tab, plan, "#front", ".face-line", left, right).all(at => at.is_near(y, 1e-6))

  // The line is as far above the actor's feet as the faces are.
  scale = (right - left) / F64(plan.setup.hall.stage_width)
  feet = F64(bounds(tab, "#front .unlit")[3])
  expect (feet - y).is_near(F64(plan.setup.company.face_height) * scale, 0.56)
}

// Each place is marked in the row of stands, inside the picture, and is unused unless it's on the
// sheet.
fn expect_places(tab: BrowserTab, plan: Plan, left: F64, row: F64, scale: F64) {
  places = plan.setup.hall.places
  expect tab.count(css("#overhead .place")) == places.size
  on_sheet = if plan.lamps.is_empty() { [] } else { lengths_in(tab, :stand_at) }
  for index, place in places {
    mark = "#overhead .place:nth-child({index + 1} of .place)"
    x = number(tab, mark, "cx")
    expect x.is_near(left + F64(place) * scale, 1e-6) and 10.0 < x < 590.0
    expect number(tab, mark, "cy").is_near(row, 1e-6)
    expect (tab.count(css("{mark}.unused")) == 0) == on_sheet.has(F64(place))
  }
}

fn expect_overhead(tab: BrowserTab, plan: Plan) {
  hall = plan.setup.hall
  (left, wall) = (number(tab, "#overhead .stage", "x"), number(tab, "#overhead .stage", "y"))
  width = number(tab, "#overhead .stage", "width")
  scale = width / F64(hall.stage_width)
  actors = wall + F64(hall.wall_gap) * scale
  expect expect_marks(tab, plan, "#overhead", ".actors-line", left, left + width)
    .all(y => y.is_near(actors, 1e-6))

  (from, _, to) = level_line(tab, "#overhead .actors-line")
  expect from.is_near(left, 1e-6) and to.is_near(left + width, 1e-6) and 0.0 < from < to < 600.0

  stands = actors + F64(hall.actors_depth + hall.distance) * scale
  expect_places(tab, plan, left, stands, scale)
  expect tab.count(css("#overhead .solo-tag")) == if plan.has_solo { 1 } else { 0 }
  for index, throw in Scene.of(plan, 0).throws {
    its = "[data-lamp='{index + 1}']"
    [at, aim] = dots(tab, "#overhead {its} .axis") else panic("an axis has two ends")
    expect at.0.is_near(left + on_tape(plan, throw.lamp.at.x) * scale, 0.06)
    expect aim.0.is_near(left + on_tape(plan, throw.lamp.aim.x) * scale, 0.06)
    expect at.1.is_near(stands, 0.06) and aim.1.is_near(actors, 0.06)

    ovals = tab.count(css("#overhead {its} .oval, #side {its} .oval"))
    expect ovals == if throw.pools.meets_floor() { 2 } else { 0 }
  }
}
