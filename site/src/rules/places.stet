// A hall's list of places for stands, as the student edits it.
import ./setting
import ./setup { Place, Places, most_places }

pub type Refusal = not_a_number | out_of_range | repeat | too_many | gone

// Reads what a person typed, which may have the minus that the page writes.
pub fn read(typed: Str) -> Place {
  plain = typed.replace("−", "-").replace("–", "-")
  centimeters = setting.read_length(plain) else fail Refusal.not_a_number
  Place.of(centimeters) else fail Refusal.out_of_range
}

// Each of these gives the new list, in which the other places keep their order.
pub fn adding(places: Places, place: Place) -> Places {
  claim succeeds == (not places.has(place) and places.size < 6)
  claim if succeeds { result == places + [place] }

  if places.has(place) { fail Refusal.repeat }
  if places.size == most_places { fail Refusal.too_many }
  places + [place]
}

pub fn changing(places: Places, from: Place, to: Place) -> Places {
  claim succeeds == (places.has(from) and (to == from or not places.has(to)))
  claim if succeeds {
    result == places.map(place => if place == from { to } else { place })
  }

  if not places.has(from) { fail Refusal.gone }
  if to != from and places.has(to) { fail Refusal.repeat }
  places.map(place => if place == from { to } else { place })
}

pub fn removing(places: Places, place: Place) -> Places {
  claim every other: Place { result.has(other) == (places.has(other) and other != place) }

  places.filter(other => other != place)
}

test "a place is read to the centimeter, with either minus and a point or a comma" {
  expect [" 4,5 ", "-5", "−1.00", "– 0.25", "29", "-0", "4.356"].map(typed => Int(read(typed)))
    == [450, -500, -100, -25, 2900, 0, 436]
}

test "what isn't a place is refused" {
  expect read(each("", "aisle", "-", "NaN", "4.5.1")) fails Refusal.not_a_number
  expect read(each("29.01", "-5.01", "450")) fails Refusal.out_of_range
}
