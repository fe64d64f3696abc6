// How measurements and verdicts are put to the reader.
import ./rules/light
import ./rules/placed
import ./rules/places { Refusal }
import ./rules/plan { Plan }
import ./rules/remedy { Remedy }
import ./rules/scene { Scene }
import ./rules/search
import ./rules/setting { Setting }
import ./rules/setup { Setup, leftmost_place, most_places, rightmost_place }
import ./rules/solo
import ./rules/space
import ./rules/stretch { Stretch }

pub fn length(meters: F64) -> Text { "{decimal(meters)} m" }

// Adding zero turns a negative zero into a plain one.
pub fn decimal(meters: F64) -> Text { (meters.round_to(2) + 0.0).to_fixed(2).replace("-", "−") }

// A length that's kept in whole centimeters.
pub fn tape(centimeters: Int) -> Text { length(space.meters(centimeters)) }

// A position across the stage is given as a tape measure would, from the audience's left.
pub fn position(setup: Setup, x: F64) -> Text { tape(space.on_tape(setup, x)) }

pub fn between(least: F64, most: F64) -> Text {
  if length(least) == length(most) { length(least) } else { "{decimal(least)}–{length(most)}" }
}

pub fn amount(setting: Setting, value: Int) -> Text {
  if setting.is_length() { return tape(value) }
  space_before = if setting.unit is "" | "°" { "" } else { " " }
  "{value.with_commas()}{space_before}{setting.unit}"
}

// This rounds down, so that a face that's just too dim never seems to have enough.
pub fn lux(amount: F64) -> Text { "{amount.floor().to_int_clamped().with_commas()} lux" }

pub fn lamps(count: Int) -> Text { count.with_noun("lamp", "lamps") }
pub fn stands(count: Int) -> Text { count.with_noun("stand", "stands") }

pub fn lamp_numbers(plan: Plan, stand: Int) -> Text {
  first = plan.lamps_without_solo().count(lamp => lamp.stand < stand) + 1
  last = plan.lamps_without_solo().count(lamp => lamp.stand <= stand)
  if first == last { "{first}" } else { "{first}–{last}" }
}

pub fn tilt(radians: F64) -> Text { angle(radians, "down", "up", "level") }
pub fn pan(radians: F64) -> Text { angle(radians, "right", "left", "straight ahead") }

fn angle(radians: F64, positive: Str, negative: Str, zero: Str) -> Text {
  degrees = radians.to_degrees().round().to_int_clamped(-180, 180)
  if degrees == 0 { return zero }
  "{degrees.abs()}° {if degrees > 0 { positive } else { negative }}"
}

pub fn headline(plan: Plan) -> Text {
  if plan.is_covered() {
    return "{plan.lamps_without_solo().size.with_noun("lamp covers", "lamps cover")} the stage"
  }

  if plan.dark_length() == plan.setup.hall.stage_width { return "The whole stage is dark" }
  "{tape(plan.dark_length())} of the stage stays dark"
}

pub fn reason(plan: Plan) -> Text {
  if plan.is_covered() {
    return "Every face on the actors’ line gets at least {lux(plan.lux_range().0)}."
  }

  if light.are_faces_hidden(plan.setup) {
    return "The front of the stage hides the faces from lamps this low."
  }

  var sentences: List<Text> = [shortfall(plan)]
  spare = plan.lamps_left_out()
  if spare > 0 {
    sentences.push("Leaving out {lamps(spare)} lights more of it.")
  }

  if search.stands_needed(plan.setup) is some(fewest) {
    sentences.push("Your lamps would cover it on {stands(fewest)}.")
  }

  if plan.is_held_back_by_places() {
    sentences.push("Your lamps would cover it if the stands could go anywhere.")
  }

  sentences.join(" ")
}

fn shortfall(plan: Plan) -> Text {
  needed = plan.needed else return out_of_reach(plan.setup)
  "Covering it takes {lamps(needed)}, but {limits(plan.setup, needed).join(" and ")}."
}

fn out_of_reach(setup: Setup) -> Text {
  usable = placed.usable_stands(setup)
  "On {stands(usable)}, even {lamps(setup.lamps_carried(usable))} wouldn’t cover it from here."
}

// Names each limit that stands in the way, since lifting just one of two wouldn't help.
fn limits(setup: Setup, needed: Int) -> List<Text> {
  claim result.is_empty() == (needed <= setup.lamps_allowed())

  var found = List<Text>()
  if setup.company.lamps < needed { found.push("you own {only(setup.company.lamps)}") }
  if setup.circuit_lamps() < needed {
    found.push("the {setup.hall.amps} A circuit carries {only(setup.circuit_lamps())}")
  }

  found
}

fn only(count: Int) -> Text {
  if count == 0 { "none" } else { "only {count}" }
}

// These give the four figures under the verdict, and the note under each.
pub fn patch(plan: Plan) -> Text {
  if light.are_faces_hidden(plan.setup) { return "None" }
  length(light.patch_width(plan.setup, plan.beam()))
}

pub const patch_note = "across, from one lamp straight on"

pub fn spacing(plan: Plan) -> Text {
  xs = plan.stand_xs()
  if xs.is_empty() { return "None" }
  if xs is [x] {
    // A stage's center may fall between two centimeters.
    off_center = 2 * space.on_tape(plan.setup, x) - plan.setup.hall.stage_width
    return if off_center.abs() <= 1 { "Centered" } else { "At {position(plan.setup, x)}" }
  }

  var least = F64.infinity(), most = 0.0
  for index in 1..xs.size {
    gap = xs[index] - xs[index - 1]
    (least, most) = (min(least, gap), max(most, gap))
  }

  between(least, most)
}

pub fn spacing_note(plan: Plan) -> Text {
  "{lamps(plan.lamps.size)} on {stands(plan.stand_xs().size)}"
}

// A lamp that's turned to the side has further to throw, and so tilts less than the steepest.
pub fn aim(plan: Plan) -> Text {
  steepest = plan.lamps.max_by(lamp => lamp.tilt().abs().ordered_bits()) else return "None"
  most = tilt(steepest.tilt())
  if plan.lamps.all(lamp => tilt(lamp.tilt()) == most) { most } else { "≤ {most}" }
}

pub fn aim_note(plan: Plan) -> Text {
  if plan.lamps.is_empty() { return "no lamp to aim" }
  is_shared = plan.stand_xs().size < plan.lamps_without_solo().size
  if is_shared and not plan.setup.has_places() { return "fanned out, at the faces" }
  if plan.lamps.all(lamp => pan(lamp.pan()) == pan(0.0)) {
    "straight ahead, at the faces"
  } else {
    "turned as on the sheet, at the faces"
  }
}

pub fn load(plan: Plan) -> Text { "{plan.watts().with_commas()} W" }

pub fn load_note(plan: Plan) -> Text {
  "of {plan.setup.circuit_watts().with_commas()} W that the circuit carries"
}

pub fn offer(remedy: Remedy) -> Text {
  written = remedy.setting().write(remedy.amount)
  match remedy.adjustable {
    :distance => "stands {written} m away"
    :stand_height => "stands {written} m high"
    :beam_angle => "{written}° beams"
  }
}

pub fn offer_taken(remedy: Remedy, hall: Str) -> Text {
  written = remedy.setting().write(remedy.amount)
  match remedy.adjustable {
    :distance => "The stands are now {written} m away in {hall}."
    :stand_height => "The stands are now {written} m high in {hall}."
    :beam_angle => "The beams are now {written}° in every hall."
  }
}

// Why a plan has no solo lamp, for a hall that wants one.
pub fn why_no_solo(plan: Plan) -> Text {
  if not plan.is_covered() {
    return "No solo lamp goes up. The stage has to be covered first."
  }

  var sentences: List<Text> = ["No solo lamp goes up."]
  count = plan.lamps.size + 1
  in_the_way = limits(plan.setup, count)
  if not in_the_way.is_empty() {
    sentences.push("It would make {lamps(count)}, but {in_the_way.join(" and ")}.")
  }

  lamp = solo.lamp_for(plan.setup, plan.lamps) else panic("a covered stage has a lamp")
  if solo.is_full(plan.setup, plan.lamps, lamp.stand) {
    sentences.push(
      "Stand {lamp.stand + 1}, the nearest to the center, is at its limit of "
        + "{lamps(plan.setup.company.lamps_per_stand)}."
    )
  }

  sentences.join(" ")
}

pub fn stretch(spots: Stretch) -> Text { between(space.meters(spots.from), space.meters(spots.to)) }

pub fn dark_stretch(plan: Plan, dark: Stretch) -> Text {
  readings = plan.readings[dark.from..dark.to]
  in_beam = readings.count(reading => reading.is_in_beam())
  cause = if in_beam == 0 {
    "no beam"
  } else if in_beam == readings.size {
    "too dim"
  } else {
    "no beam or too dim"
  }

  "{stretch(dark)}, {cause}"
}

pub fn actor_light(plan: Plan, spot: Int) -> Text {
  reading = plan.readings[spot]
  start = "At {tape(spot)} a face"
  if not reading.is_in_beam() { return "{start} is outside every beam." }
  judgment = if reading.is_lit(plan.setup.company) { "well lit" } else { "too dim" }
  "{start} gets {lux(reading.lux)}: {judgment}."
}

pub fn ovals(scene: Scene) -> Text {
  missing = scene.throws.count(throw => not throw.pools.meets_floor())
  if scene.throws.is_empty() { return "No lamps" }
  if missing == 0 {
    is_cut = scene.throws.all(throw => throw.pools.is_cut_by_wall())
    ending = if is_cut { ", cut off by the wall" } else { "" }
    return "{scene.throws.size.with_noun("oval", "ovals")} on the floor{ending}"
  }

  if missing == scene.throws.size { return "No ovals: the light never meets the floor" }
  "{missing.with_noun("beam never meets", "beams never meet")} the floor"
}

pub fn shadow(setup: Setup, scene: Scene) -> Text {
  throw = scene.key_light() else return "No lamps"
  if throw.shadow.lit.is_empty() { return "The actor is outside the nearest beam" }
  name = if throw.is_solo { "The solo lamp" } else { "Lamp {throw.number}" }
  height = throw.shadow.wall_height(setup) else return "{name}’s shadow ends on the floor"
  "{name}’s shadow reaches {length(height)} up the wall"
}

// What the form says of a number that it refused.
pub fn complaint(typed: Str, why: Str) -> Text { "{not_used(quoted(typed))}. {why}" }

// What a notice says of it, once that's out of sight. `kept` is the number that still counts.
pub fn lost_number(typed: Str, field: Str, kept: Str?) -> Text {
  what = if typed.is_blank() { "A blank" } else { quoted(typed) }
  "{not_used(what)} for {field}.{kept.map(number => " It’s still {number}.") else ""}"
}

fn not_used(what: Str) -> Text { "{what} wasn’t used" }
fn quoted(typed: Str) -> Text { "“{typed.trim()}”" }

pub fn setting_range(setting: Setting) -> Text {
  kind = if setting.is_length() { "a length" } else { "a whole number" }
  "Enter {kind} from {setting.write(setting.least)} to {setting.write(setting.most)}."
}

pub fn place_refusal(refusal: Refusal) -> Text {
  range = "from {tape(leftmost_place)} to {tape(rightmost_place)}"
  match refusal {
    :not_a_number => "Enter a number of meters, {range}."
    :out_of_range => "Places run {range}."
    :repeat => "That place is already listed."
    :too_many => "A hall can have only {most_places} places."
    :gone => "That place was changed or removed in another tab."
  }
}
