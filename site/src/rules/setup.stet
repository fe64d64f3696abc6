// What the student measures and enters. Lengths are whole centimeters.
import json { Json }

part comparisons

// South African mains.
pub const volts = 230
pub const most_lamps = 24
pub const most_places = 6
pub const leftmost_place = -500
pub const rightmost_place = 2900

pub type LampCount = Int where 0 <= it <= most_lamps
pub type StandCount = Int where 1 <= it <= most_lamps

// Where a stand may go, on a tape that runs to the right from the stage's left end.
pub type Place = Int where leftmost_place <= it <= rightmost_place

pub type Places = List<Place>
  where it.size <= most_places and it.all(place => it.count(other => other == place) == 1)

// What travels from hall to hall: the lamps, the stands and the cast.
pub data Company {
  lamps: LampCount = 4,
  stands: Int where 1 <= it <= most_lamps = 4,
  // The most that one stand can safely carry.
  lamps_per_stand: Int where 1 <= it <= most_lamps = 4,
  // The whole angle of the cone, in degrees.
  beam_angle: Int where 5 <= it <= 120 = 30,
  lumens: Int where 100 <= it <= 30_000 = 5000,
  watts: Int where 10 <= it <= 2500 = 500,
  // This is measured from the stage floor.
  face_height: Int where 80 <= it <= 200 = 150,
  lux_needed: Int where 10 <= it <= 1500 = 150,
}

pub data Hall {
  stage_width: Int where 100 <= it <= 2400 = 800,
  // The stands are on the hall floor, and this is measured from there to the lamp.
  stand_height: Int where 20 <= it <= 800 = 350,
  // From the stands to the stage's front edge.
  distance: Int where 50 <= it <= 2000 = 400,
  amps: Int where 1 <= it <= 63 = 16,
  stage_height: Int where 0 <= it <= 150 = 50,
  // From the stage's front edge to the line where the actors stand.
  actors_depth: Int where 0 <= it <= 600 = 150,
  // From the actors to the back wall.
  wall_gap: Int where 50 <= it <= 1000 = 250,
  // If there are none, the stands may go anywhere.
  places: Places = [],
}

pub Company is Json
pub Hall is Json

pub data Setup { company: Company = Company {}, hall: Hall = Hall {} }

// The same lamps in the same hall, with this many stands at hand.
pub fn Setup.on_stands(self, stands: StandCount) -> Setup {
  Setup { ..self, company: Company { ..@company, stands } }
}

// The same lamps in the same hall, with these places for the stands.
pub fn Setup.at_places(self, take places: Places) -> Setup {
  Setup { ..self, hall: Hall { ..@hall, places } }
}

pub fn Setup.has_places(self) -> Bool { not @hall.places.is_empty() }

// The most that the circuit can carry.
pub fn Setup.circuit_watts(self) -> Int { @hall.amps * volts }

pub fn Setup.circuit_lamps(self) -> Int { @circuit_watts() / @company.watts }

// The most lamps that a plan may use.
pub fn Setup.lamps_allowed(self) -> LampCount {
  claim result <= @company.lamps and result * @company.watts <= @hall.amps * 230

  // One more would be too many, so no lamp is held back without a reason.
  claim result == @company.lamps or (result + 1) * @company.watts > @hall.amps * 230

  min(@company.lamps, @circuit_lamps())
}

// The most stands that this many lamps may go on. One without a lamp is of no use.
pub fn Setup.stands_for(self, count: LampCount) -> StandCount {
  claim count == 0 or result == min(count, @company.stands)

  count.clamp(1, @company.stands)
}

// The most lamps that this many stands may carry between them.
pub fn Setup.lamps_carried(self, stands: StandCount) -> LampCount {
  min(stands * @company.lamps_per_stand, most_lamps)
}

test "the circuit allows a lamp only if all of its power fits" {
  company = Company { lamps: 10, watts: 575 }
  expect Setup { company, hall: Hall { amps: 10 } }.lamps_allowed() == 4
  expect Setup { company, hall: Hall { amps: 9 } }.lamps_allowed() == 3
  expect Setup { company, hall: Hall { amps: 2 } }.lamps_allowed() == 0
  expect Setup { company, hall: Hall { amps: 63 } }.lamps_allowed() == 10
}
