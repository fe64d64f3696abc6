// Each number in a Setup, as a field of the form reads and writes it.
import ./setup { Company, Hall, Setup }

// `least`, `most` and `step` are in the stored unit, which is centimeters for a length.
pub table Setting | label: Str              | unit: Str | least: Int | most: Int | step: Int {
  stage_width     | "Stage width"           | "m"       | 100        | 2400      | 10
  stand_height    | "Stand height"          | "m"       | 20         | 800       | 10
  distance        | "Distance to the stage" | "m"       | 50         | 2000      | 10
  amps            | "Circuit limit"         | "A"       | 1          | 63        | 1
  stage_height    | "Stage height"          | "m"       | 0          | 150       | 5
  actors_depth    | "Front edge to actors"  | "m"       | 0          | 600       | 10
  wall_gap        | "Actors to back wall"   | "m"       | 50         | 1000      | 10
  lamps           | "Lamps owned"           | ""        | 0          | 24        | 1
  stands          | "Stands owned"          | ""        | 1          | 24        | 1
  lamps_per_stand | "Lamps per stand"       | ""        | 1          | 24        | 1
  beam_angle      | "Beam angle"            | "°"       | 5          | 120       | 1
  lumens          | "Brightness"            | "lm"      | 100        | 30_000    | 100
  watts           | "Power per lamp"        | "W"       | 10         | 2500      | 10
  face_height     | "Face height"           | "m"       | 80         | 200       | 5
  lux_needed      | "Light a face needs"    | "lux"     | 10         | 1500      | 10
}

// Each setting reads the measurement that it's named for, and no measurement is without one.
pub proof fn settings_read_their_own_measurements(setup: Setup) {
  claim setup.hall == Hall {
    stage_width: Setting.stage_width.get(setup),
    stand_height: Setting.stand_height.get(setup),
    distance: Setting.distance.get(setup),
    amps: Setting.amps.get(setup),
    stage_height: Setting.stage_height.get(setup),
    actors_depth: Setting.actors_depth.get(setup),
    wall_gap: Setting.wall_gap.get(setup),
    places: setup.hall.places,
  }

  claim setup.company == Company {
    lamps: Setting.lamps.get(setup),
    stands: Setting.stands.get(setup),
    lamps_per_stand: Setting.lamps_per_stand.get(setup),
    beam_angle: Setting.beam_angle.get(setup),
    lumens: Setting.lumens.get(setup),
    watts: Setting.watts.get(setup),
    face_height: Setting.face_height.get(setup),
    lux_needed: Setting.lux_needed.get(setup),
  }
}

pub fn Setting.get(self, setup: Setup) -> Int {
  // A slider reaches whatever a Setup can hold.
  claim @least <= result <= @most

  match self {
    :stage_width => setup.hall.stage_width
    :stand_height => setup.hall.stand_height
    :distance => setup.hall.distance
    :amps => setup.hall.amps
    :stage_height => setup.hall.stage_height
    :actors_depth => setup.hall.actors_depth
    :wall_gap => setup.hall.wall_gap
    :lamps => setup.company.lamps
    :stands => setup.company.stands
    :lamps_per_stand => setup.company.lamps_per_stand
    :beam_angle => setup.company.beam_angle
    :lumens => setup.company.lumens
    :watts => setup.company.watts
    :face_height => setup.company.face_height
    :lux_needed => setup.company.lux_needed
  }
}

// A value that's out of range becomes the nearest one in range, as a drag past the end should.
pub fn Setting.set(self, edit setup: Setup, wanted: Int) {
  claim @get(setup) == wanted.clamp(@least, @most)
  claim every other: Setting { other == self or other.get(setup) == other.get(old setup) }
  claim setup.hall.places == old setup.hall.places
  claim if @belongs_to_hall() {
    setup.company == old setup.company
  } else {
    setup.hall == old setup.hall
  }

  // A Setup can hold whatever a slider reaches.
  claim never panics

  value = wanted.clamp(@least, @most)
  match self {
    :stage_width => setup.hall.stage_width = value
    :stand_height => setup.hall.stand_height = value
    :distance => setup.hall.distance = value
    :amps => setup.hall.amps = value
    :stage_height => setup.hall.stage_height = value
    :actors_depth => setup.hall.actors_depth = value
    :wall_gap => setup.hall.wall_gap = value
    :lamps => setup.company.lamps = value
    :stands => setup.company.stands = value
    :lamps_per_stand => setup.company.lamps_per_stand = value
    :beam_angle => setup.company.beam_angle = value
    :lumens => setup.company.lumens = value
    :watts => setup.company.watts = value
    :face_height => setup.company.face_height = value
    :lux_needed => setup.company.lux_needed = value
  }
}

// The others are the same in every hall.
pub fn Setting.belongs_to_hall(self) -> Bool {
  self is :stage_width | :stand_height | :distance | :amps | :stage_height | :actors_depth
    | :wall_gap
}

pub fn Setting.is_length(self) -> Bool { @unit == "m" }

// Writes a value as a person would type it, without its unit.
pub fn Setting.write(self, value: Int) -> Text {
  if not @is_length() { return "{value}" }
  (F64(value) / 100.0).to_fixed(if value % 10 == 0 { 1 } else { 2 })
}

// Lengths are rounded to the centimeter, and may have the decimal comma that South African schools
// teach.
pub fn read_length(typed: Str) -> Int? {
  ((try typed.replace(" ", "").replace(",", ".").to_float()) * 100.0).round().to_int()
}

// Reads what a person typed. Anything but a length has to be a whole number, since rounding a
// circuit limit up would overload it.
pub fn Setting.read(self, typed: Str) -> Int? {
  claim if result is some(value) { @least <= value <= @most }

  number = try if @is_length() { read_length(typed) } else { typed.replace(" ", "").to_int() }
  if @least <= number <= @most { number } else { none }
}
