// Which of a hall's places get a stand, and how many lamps each stand gets. A *row* is the places
// that get one, from left to right.
import ./aiming { nearest }
import ./light { Lamp }
import ./rig { least_gap }
import ./setup { LampCount, Place, Setup, most_places }
import ./space

// Up to this many lamps, there are few enough ways to deal them that all can be tried.
pub const few_lamps = 5
const few_for_two_stands = 10

// Whether these are some of the places, from left to right, with room for a stand at each.
pub spec fn is_row(places: [Place], row: [Place]) -> Bool {
  row.all(place => places.has(place)) and every right in 0..row.size {
    every left in 0..right { row[right] - row[left] >= 100 }
  }
}

// Every choice of places for this many stands.
pub fn rows(places: [Place], stands: Size) -> List<List<Place>> {
  decreases stands
  claim every row in result { row.size == stands and is_row(places, row) }

  if stands == 0 { return [[]] }
  if stands > most_places { return [] }
  rows(places, stands - 1).flat_map(row => extended(places, row))
}

// A hall with more places has every row that it had with fewer.
pub proof fn keeps_its_rows(places: [Place], more: [Place], stands: Size) {
  require every place in places { more.has(place) }
  decreases stands
  claim every row in rows(places, stands) {
    any kept in rows(more, stands) { identical(kept, row) }
  }

  if stands > 0 {
    keeps_its_rows(places, more, stands - 1)
    prove every row in rows(places, stands - 1) {
      every longer in extended(places, row) {
        any kept in extended(more, row) { identical(kept, longer) }
      }
    } by {
      still_extends(places, more, row)
    }
  }
}

proof fn still_extends(places: [Place], more: [Place], row: [Place]) {
  require every place in places { more.has(place) }
  claim every longer in extended(places, row) {
    any kept in extended(more, row) { identical(kept, longer) }
  }
}

fn extended(places: [Place], row: [Place]) -> List<List<Place>> {
  places.filter(place => row.all(left => place - left >= least_gap)).map(place => row + [place])
}

// The most stands that the places take.
pub fn room(places: [Place]) -> Size {
  var stands: Size = 0
  while not rows(places, stands + 1).is_empty() { stands += 1 }
  stands
}

// Ways to share `count` lamps among the stands of a row, as the load on each. The evenest come
// first. They don't depend on what a stand may carry, so that raising that can only add to them.
pub fn loads(row: [Place], count: LampCount, width: Int) -> List<List<LampCount>> {
  require 1 <= row.size <= count

  if count <= few_lamps or (row.size == 2 and count <= few_for_two_stands) {
    return splits(count, row.size).sorted_by(split => split.sum(load => load * load))
  }

  (shares, even) = (nearest_shares(row, width), Int(count).ceil_div(row.size))
  var found = List<List<LampCount>>()
  for most in [even, even + 1, count] {
    split = in_proportion(shares, count, most)
    if not found.has(split) { found.push(split) }
  }

  found
}

// Every way to give each stand at least one lamp.
fn splits(count: LampCount, stands: LampCount) -> List<List<LampCount>> {
  require 1 <= stands <= count

  if stands == 1 { return [[count]] }
  var found = List<List<LampCount>>()
  for first in 1..=count - stands + 1 {
    for rest in splits(count - first, stands - 1) { found.push([LampCount(first)] + rest) }
  }

  found
}

const parts = 24

// How many parts of the stage are nearest to each stand.
fn nearest_shares(row: [Place], width: Int) -> List<Size> {
  closest = List.filled_by(parts, part => nearest(row, (F64(part) + 0.5) * F64(width) / F64(parts)))
  row.map(place => closest.count(other => other == place))
}

// Gives each stand a lamp, and then each next lamp to the stand that has the fewest for its share.
fn in_proportion(shares: [Size], count: LampCount, most: Int) -> List<LampCount> {
  require shares.size > 0

  var split = List.filled(shares.size, LampCount(1))
  for dealt in shares.size..count {
    invariant split.size == shares.size and split.all(load => load <= dealt)

    var neediest = 0
    for stand, load in split {
      is_needier = shares[stand] * (2 * split[neediest] + 1) > shares[neediest] * (2 * load + 1)
      if load < most and (is_needier or split[neediest] >= most) { neediest = stand }
    }

    split[neediest] += 1
  }

  split
}

// A place for each stand, from left to right, and the number of lamps on each.
pub data Deal { row: List<Place>, loads: List<LampCount> }

pub fn Deal.is_sound(self, count: LampCount, most: Int) -> Bool {
  @loads.size == @row.size and @loads.sum() == count and @loads.all(load => 1 <= load <= most)
}

// Whether it keeps to the hall's places, the stands owned and their limit, and leaves no stand
// bare.
pub spec fn Deal.suits(self, setup: Setup) -> Bool {
  is_row(setup.hall.places, @row)
    and @loads.size == @row.size <= setup.company.stands
    and @loads.all(load => 1 <= load <= setup.company.lamps_per_stand)
}

// The stand that each lamp is on.
fn Deal.stand_numbers(self) -> List<Int> {
  spec is_used = @loads.all(load => load >= 1)
  claim every stand in result { 0 <= stand < @loads.size }
  claim if is_used {
    result.size == @loads.sum() and result.first() is none | some(0)
  }

  claim if is_used {
    every index in 1..result.size { 0 <= result[index] - result[index - 1] <= 1 }
  }

  claim if is_used {
    every stand, load in @loads { result.count(other => other == stand) == load }
  }

  var stands = List<Int>()
  for stand, load in @loads {
    for _ in 0..load { stands.push(stand) }
  }

  stands
}

// Where each lamp is on the tape. Lamps that share a stand repeat its place.
pub fn Deal.positions(self) -> List<F64> { @stand_numbers().map(stand => F64(@row[stand])) }

// Puts the lamps up, with an aim on the tape for each.
pub fn Deal.hang(self, setup: Setup, aims: [Int]) -> List<Lamp> {
  claim if @suits(setup) {
    result.size == @loads.sum() and rig.can_be_rigged(setup, result)
  }

  stands = @stand_numbers()
  lamps = List.filled_by(stands.size, index => {
    at = space.stand_top(setup, space.tape_x(setup, @row[stands[index]]))
    Lamp(stands[index], at, space.face_at(setup, space.tape_x(setup, aims[index])))
  })

  proof rig.counts_by_stand(lamps, stands)
  lamps
}
