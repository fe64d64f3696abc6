// The halls that the company plays in. This is what the browser saves.
import json { Json }
import ./plan { Shortage }
import ./setting { Setting }
import ./setup { Company, Hall, Places, Setup }

// A hall gets an id when an Undo first needs to find it, since its name, its measurements and its
// place among the others may all change meanwhile.
pub data Venue {
  name: Text,
  hall: Hall,
  shortage: Shortage = :spread,
  // This isn't part of a Hall, so that nothing which covers the stage can depend on it.
  wants_solo: Bool = false,
  id: Text? = none,
}

pub Venue is Json

// What a measurement was before a change. `hall` is an id, or none if it's the same in every hall.
pub data Undo { setting: Setting, amount: Int, hall: Text? }

pub type Tour {
  pub readonly company: Company,
  pub readonly venues: List<Venue>,
  pub readonly current: Size,
}
  // There's always a hall to show.
  claim @current < @venues.size

pub Tour is Json

// The measurements are made up, to give a first visitor something to look at.
pub fn Tour.sample() -> Tour {
  school = Hall { stage_width: 900, stand_height: 330, distance: 400, actors_depth: 120 }
  center = Hall {
    stage_width: 1200,
    stand_height: 400,
    distance: 250,
    stage_height: 80,
    wall_gap: 300,
  }

  church = Hall {
    stage_width: 650,
    stand_height: 450,
    distance: 200,
    amps: 10,
    stage_height: 0,
    actors_depth: 100,
    wall_gap: 550,
  }

  Tour {
    company: Company {},
    venues: [
      Venue { name: "Yeoville school", hall: school },
      Venue { name: "Orlando community center", hall: center },
      Venue { name: "Melville church", hall: church },
    ],
    current: 0,
  }
}

pub fn Tour.venue(self) -> Venue { @venues[@current] }

pub fn Tour.setup(self) -> Setup {
  claim result.company == @company and result.hall == @venues[@current].hall

  Setup { company: @company, hall: @venues[@current].hall }
}

pub fn Tour.set(edit self, setting: Setting, value: Int) {
  claim setting.get(@setup()) == value.clamp(setting.least, setting.most)

  claim every other: Setting {
    other == setting or other.get(@setup()) == other.get(old @setup())
  }

  // Measuring one hall never changes another.
  claim @current == old @current and @venues.size == old @venues.size
  claim every index in 0..@venues.size {
    index == @current or @venues[index] == (old @venues)[index]
  }

  claim @venue() == Venue { ..old @venue(), hall: @venue().hall }

  // Its places stay put.
  claim @venue().hall.places == old @venue().hall.places

  var changed = @setup()
  setting.set(edit changed, value)
  @company = changed.company
  @venues[@current].hall = changed.hall
}

// Sets a measurement, and returns what puts it back. No hall may have `new_id` yet.
pub fn Tour.set_with_undo(edit self, setting: Setting, value: Int, new_id: Str) -> Undo {
  claim setting.get(@setup()) == value.clamp(setting.least, setting.most)
  claim result.setting == setting and result.amount == setting.get(old @setup())
  claim if @company == old @company {
    result.hall is not none and result.hall == @venue().id
  } else {
    result.hall is none
  }

  before = @setup()
  @set(setting, value)
  if @company != before.company {
    return Undo { setting, amount: setting.get(before), hall: none }
  }

  if @venue().id is none { @venues[@current].id = new_id }
  Undo { setting, amount: setting.get(before), hall: @venue().id }
}

// Returns false if the hall has since been removed.
pub fn Tour.undo(edit self, undo: Undo) -> Bool {
  claim result == (undo.hall is none or (old @venues).any(venue => venue.id == undo.hall))
  claim result or self == old self

  // No other hall's own measurements change, and the same hall stays open.
  claim @current == old @current and @venues.size == old @venues.size
  claim if undo.hall is not none {
    every index, venue in old @venues { venue.id == undo.hall or @venues[index] == venue }
  }

  open = @current
  if undo.hall is not none {
    @current = @venues.find_where(venue => venue.id == undo.hall) else return false
  }

  @set(undo.setting, undo.amount)
  @current = open
  true
}

pub fn Tour.set_places(edit self, take places: Places) {
  // Nothing else changes, in this hall or any other.
  claim @venue() == Venue { ..old @venue(), hall: Hall { ..old @venue().hall, places: old places } }
  claim @current == old @current and @venues.size == old @venues.size and @company == old @company
  claim every index, venue in old @venues { index == @current or @venues[index] == venue }

  @venues[@current].hall.places = places
}

pub fn Tour.set_shortage(edit self, shortage: Shortage) { @venues[@current].shortage = shortage }

pub fn Tour.set_solo(edit self, wants_solo: Bool) {
  // Nothing else changes, in this hall or any other.
  claim @venue() == Venue { ..old @venue(), wants_solo }
  claim @current == old @current and @venues.size == old @venues.size and @company == old @company
  claim every index, venue in old @venues { index == @current or @venues[index] == venue }

  @venues[@current].wants_solo = wants_solo
}

// Another hall may have been opened while the name was typed, so this is told which one is meant.
// Returns false if that hall has since been changed or removed.
pub fn Tour.rename(edit self, meant: Venue, name: Str) -> Bool {
  claim result == old @venues.has(meant)
  claim if result { @venues.has(Venue { ..meant, name }) } else { self == old self }

  // No other hall changes, and the same one stays open.
  claim @venues.size == old @venues.size and @current == old @current and @company == old @company
  claim every index, venue in old @venues { venue == meant or @venues[index] == venue }

  // Of two halls that are just alike, it's the one that's open.
  index = if @venue() == meant { @current } else { @venues.find(meant) else return false }
  @venues[index].name = name
  true
}

pub fn Tour.choose(edit self, index: Size) {
  if index < @venues.size { @current = index }
}

// Puts a hall at `index`, or else at the end, and shows it.
pub fn Tour.insert(edit self, index: Size, take venue: Venue) {
  claim @venue() == venue and @venues.size == old @venues.size + 1

  // The other halls keep their measurements and their order.
  claim @venues[..@current] + @venues[@current + 1..] == old @venues and @company == old @company

  @current = min(index, @venues.size)
  @venues.insert(@current, venue)
}

// A new hall starts with the measurements of the one that's shown, but not with its places or its
// solo lamp.
pub fn Tour.add(edit self, name: Str) {
  claim @venues == old @venues + [@venue()] and @company == old @company
  claim @venue().name == name and @venue().hall == Hall { ..old @venue().hall, places: [] }
  claim not @venue().wants_solo

  hall = Hall { ..@venue().hall, places: [] }
  @insert(@venues.size, Venue { name, hall, wants_solo: false, id: none })
}

// Removes the hall that's shown, unless it's the only one.
pub fn Tour.remove(edit self) -> Venue? {
  claim (result is none) == (old @venues.size == 1)

  // No other hall is lost with it.
  spec at = old @current
  claim if result is some(venue) { old @venues == @venues[..at] + [venue] + @venues[at..] }
  claim if result is none { self == old self } else { @company == old @company }

  if @venues.size == 1 { return none }
  removed = @venues.remove(@current)
  @current = min(@current, @venues.size - 1)
  removed
}

test "putting a removed hall back restores the tour" (tour: Tour) {
  var changed = tour
  if changed.remove() is some(venue) { changed.insert(tour.current, venue) }
  expect changed == tour
}

test "a tour reads back as it was saved" (tour: Tour) {
  expect json.try_decode<Tour>(json.encode(tour)) == tour
}
