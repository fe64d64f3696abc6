// Which of a hall's places get a stand, and how many lamps each stand gets.
import ./aiming { nearest }
import ./rig { least_gap }
import ./setup { LampCount, Place, most_places }

// Up to this many lamps, there are few enough ways to deal them that all can be tried.
pub const few_lamps = 5

// Whether these are some of the places, from left to right, with room for a stand at each.
pub spec fn is_row(places: [Place], row: [Place]) -> Bool {
  row.all(place => places.has(place)) and every right in 0..row.size {
    every left in 0..right { row[right] - row[left] >= 100 }
  }
}

// Every choice of places for this many stands.
pub fn rows(places: [Place], stands: Size) -> List<List<Place>> {
  decreases stands
  claim every row in result { row.size == stands and is_row(places, row) }

  if stands == 0 { return [[]] }
  if stands > most_places { return [] }
  rows(places, stands - 1).flat_map(row => extended(places, row))
}

fn extended(places: [Place], row: [Place]) -> List<List<Place>> {
  places.filter(place => row.all(left => place - left >= least_gap)).map(place => row + [place])
}

// The most stands that the places take.
pub fn room(places: [Place]) -> Size {
  var stands: Size = 0
  while not rows(places, stands + 1).is_empty() { stands += 1 }
  stands
}

// Ways to share `count` lamps among the stands of a row, as the load on each. The evenest come
// first. They don't depend on what a stand may carry, so that raising that can only add to them.
pub fn loads(row: [Place], count: LampCount, width: Int) -> List<List<Int>> {
  require 1 <= row.size <= count

  if count <= few_lamps {
    return splits(count, row.size).sorted_by(split => split.sum(load => load * load))
  }

  (shares, even) = (nearest_shares(row, width), Int(count).ceil_div(row.size))
  var found = List<List<Int>>()
  for most in [even, even + 1, count] {
    split = in_proportion(shares, count, most)
    if not found.has(split) { found.push(split) }
  }

  found
}

// Every way to give each stand at least one lamp.
fn splits(count: Int, stands: Int) -> List<List<Int>> {
  if stands == 1 { return [[count]] }
  var found = List<List<Int>>()
  for first in 1..=count - stands + 1 {
    for rest in splits(count - first, stands - 1) { found.push([first] + rest) }
  }

  found
}

const parts = 24

// How many parts of the stage are nearest to each stand.
fn nearest_shares(row: [Place], width: Int) -> List<Int> {
  closest = List.filled_by(parts, part => nearest(row, (F64(part) + 0.5) * F64(width) / F64(parts)))
  row.map(place => closest.count(other => other == place))
}

// Gives each stand a lamp, and then each next lamp to the stand that has the fewest for its share.
fn in_proportion(shares: [Int], count: Int, most: Int) -> List<Int> {
  var split = List.filled(shares.size, 1)
  for _ in shares.size..count {
    var neediest = split.find_where(load => load < most) else panic("the stands carry them all")
    for stand, load in split {
      is_needier = shares[stand] * (2 * split[neediest] + 1) > shares[neediest] * (2 * load + 1)
      if load < most and is_needier { neediest = stand }
    }

    split[neediest] += 1
  }

  split
}
