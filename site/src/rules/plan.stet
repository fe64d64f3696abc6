// The plan for one hall: which lamps to put up, and what light the faces then get. search.stet
// finds lamps that cover the stage, and least_dark.stet finds the best that fewer can do.
import json { Json }
import ./coverage { count_dark, dark_in, readings_of }
import ./least_dark { is_only_at_ends, least_dark_outfit, left_dark }
import ./light { Beam, Lamp, Reading }
import ./placed
import ./rig
import ./search
import ./setup { Company, LampCount, Place, Places, Setup, StandCount }
import ./solo
import ./space
import ./stretch { Stretch, stretches_where }

part plan_proofs

// What to do when there are too few lamps to cover the stage.
pub type Shortage = spread | huddle
pub Shortage is Json

pub type Plan {
  pub readonly setup: Setup,
  // They go from left to right, but for the solo lamp, which is last if it's up.
  pub readonly lamps: List<Lamp>,
  pub readonly has_solo: Bool = false,
  // The fewest lamps that would cover the stage, though a plan may use more to be on more stands.
  // It's none if even the most that the stands carry wouldn't.
  pub readonly needed: LampCount?,
  // There's one for each centimeter of the actors' line.
  pub readonly readings: List<Reading>,
  pub readonly dark: List<Stretch>,
}
  // It never uses more lamps or stands than the company owns, or overloads the circuit.
  claim @lamps.size <= @setup.company.lamps
  claim @lamps.size * @setup.company.watts <= @setup.hall.amps * 230
  claim every lamp in @lamps { 0 <= lamp.stand < @setup.company.stands }
  // The lamps are where the student said that they'd be, and each stand is in just one place.
  claim rig.are_set_as_entered(@setup, @lamps)
  claim rig.share_their_stands(@lamps)
  claim if @has_solo { ends_with_solo(@setup, @lamps) } else { rig.skip_no_stand(@lamps) }
  // The lamps that are judged are the ones that will be rigged, and their stands' legs don't
  // collide.
  claim rig.are_at_whole_centimeters(@setup, @lamps)
  claim rig.stand_a_meter_apart(@setup, @lamps)
  // No stand carries more than is safe.
  claim rig.overload_no_stand(@setup, @lamps)
  // If the hall has places, every stand is at one of them.
  claim rig.keep_to_places(@setup, @lamps)
  // The readings are of these very lamps, at face height, from one end of the stage to the other.
  claim @readings.size == @setup.hall.stage_width
  claim every spot in 0..@readings.size {
    identical(@readings[spot], reading_at_face(@setup, @lamps, spot))
  }
  claim every spot in 0..@readings.size {
    space.is_middle_of(@setup, spot, space.spot_x(@setup, spot))
  }
  // A spot is marked dark exactly when a face there doesn't get the light that it needs.
  claim every spot in 0..@readings.size {
    @dark.any(stretch => stretch.has(spot))
      != (@readings[spot].lux >= F64(@setup.company.lux_needed))
  }
  claim every stretch in @dark { stretch.from < stretch.to <= @setup.hall.stage_width }
  claim every index in 1..@dark.size { @dark[index - 1].to < @dark[index].from }

spec fn ends_with_solo(setup: Setup, lamps: [Lamp]) -> Bool {
  last = lamps.last() else return false
  others = lamps[..lamps.size - 1]
  rig.skip_no_stand(others) and solo.is_placed(setup, others, last)
}

spec fn reading_at_face(setup: Setup, lamps: [Lamp], spot: Int) -> Reading {
  face = space.Point {
    x: space.spot_x(setup, spot),
    y: F64(setup.hall.actors_depth) / 100.0,
    z: F64(setup.hall.stage_height + setup.company.face_height) / 100.0,
  }

  light.measure(setup, Beam.of(setup.company), lamps, face)
}

pub fn Plan.new(setup: Setup, shortage: Shortage = :spread) -> Plan {
  claim result.setup == setup and result.needed == search.lamps_needed(setup)
  claim search.lamps_needed(setup) returns _
  claim not result.has_solo
  claim result.is_covered() == (result.dark_length() == 0)

  // Whichever choice is set, it covers the stage just when it may use the lamps that it says that
  // takes, and never covers it with fewer.
  claim result.is_covered() == (result.needed is some(count) and count <= setup.lamps_allowed())
  claim if result.is_covered() { result.needed is some(count) and count <= result.lamps.size }
  claim result.is_covered() == (search.covering_layout(setup) is not none)
  claim if search.covering_layout(setup) is some(layout) { identical(result.lamps, layout.lamps) }

  // Otherwise it leaves as little dark as any number of lamps and stands would.
  spec best = least_dark_outfit(setup, shortage)
  claim if search.covering_layout(setup) is none {
    result.lamps.size == best.count and result.dark_length() == left_dark(setup, best, shortage)
  }

  // Lighting the middle leaves no gap inside. That a middle is found is only tested.
  claim if shortage == :huddle and not result.lamps.is_empty() {
    every stretch in result.dark { stretch.from == 0 or stretch.to == setup.hall.stage_width }
  }

  // There's always a plan: the search ends, and without a fault.
  claim terminates
  claim never panics except ["deep recursion"]

  needed = search.lamps_needed(setup)
  lamps = choose_lamps(setup, shortage, needed)
  readings = readings_of(setup, lamps)
  dark = dark_in(setup, readings)

  // A stretch begins at a spot that isn't lit, so a covered stage can't have one.
  prove if dark.first() is some(first) { not readings[first.from].is_lit(setup.company) }
  Plan { setup, lamps, needed, readings, dark }
}

fn choose_lamps(setup: Setup, shortage: Shortage, needed: LampCount?) -> List<Lamp> {
  proved require search.lamps_needed(setup) returns _ and needed == search.lamps_needed(setup)
  claim result.size <= setup.lamps_allowed() and rig.can_be_rigged(setup, result)
  claim coverage.covers(setup, result) == (needed is some(count) and count <= setup.lamps_allowed())
  claim if search.covering_layout(setup) is some(layout) { identical(result, layout.lamps) }

  spec outfit = least_dark_outfit(setup, shortage)
  spec readings = readings_of(setup, result)
  claim if search.covering_layout(setup) is none {
    result.size == outfit.count
      and count_dark(setup, readings) == left_dark(setup, outfit, shortage)
  }

  claim if search.covering_layout(setup) is none and shortage == :huddle and result.size > 0 {
    is_only_at_ends(dark_in(setup, readings), setup.hall.stage_width)
  }

  has_enough = needed is some(count) and count <= setup.lamps_allowed()
  if has_enough and search.covering_layout(setup) is some(layout) { return layout.lamps }
  least_dark.short_lamps(setup, shortage)
}

// Whether the plan would cover the stage, without working it all out.
pub fn has_enough_lamps(setup: Setup) -> Bool {
  claim every shortage: Shortage { result == Plan(setup, shortage: shortage).is_covered() }

  search.lamps_needed(setup, most: setup.lamps_allowed()) is not none
}

// Adds the solo lamp to a covered stage, unless that would break a limit.
pub fn Plan.with_solo(self) -> Plan {
  spec count = @lamps.size + 1
  claim result.has_solo
    == (@has_solo
      or (@is_covered()
        and count <= @setup.company.lamps
        and count * @setup.company.watts <= @setup.hall.amps * 230
        and solo.lamp_for(@setup, @lamps) is some(lamp)
        and @lamps.count(other => other.stand == lamp.stand) < @setup.company.lamps_per_stand))

  // It adds that one lamp or changes nothing, so no stand moves, and no other lamp moves or turns.
  claim if result.has_solo == @has_solo {
    identical(result, self)
  } else {
    result.lamps.size == count and identical(result.lamps[..@lamps.size], @lamps[..])
  }

  // No face gets less light, and it's no part of covering the stage.
  claim every spot, reading in @readings { not (result.readings[spot].lux < reading.lux) }
  claim result.setup == @setup and result.needed == @needed and result.dark == @dark

  if @has_solo or not @is_covered() or @lamps.size >= @setup.lamps_allowed() { return self }
  lamp = solo.lamp_for(@setup, @lamps) else return self
  if solo.is_full(@setup, @lamps, lamp.stand) { return self }
  lamps = @lamps + [lamp]
  readings = readings_of(@setup, lamps)

  // The prover can't follow the formula for a lamp's light, to see that it's never negative.
  for spot, before in @readings {
    if not (readings[spot].lux >= before.lux) { panic("a lamp can't take light away") }
  }

  Plan { ..self, lamps, has_solo: true, readings }
}

// All but the solo lamp.
pub fn Plan.lamps_without_solo(self) -> [Lamp] {
  if @has_solo { @lamps[..@lamps.size - 1] } else { @lamps }
}

pub fn Plan.is_solo(self, index: Int) -> Bool { @has_solo and index == @lamps.size - 1 }

// The lamps allowed that stay in their boxes, though the stands have room for them. A narrow stage
// may take too few stands to carry them all.
pub fn Plan.lamps_left_out(self) -> Int {
  for count in reverse @lamps.size + 1..=@setup.lamps_allowed() {
    for stands in 1..=@setup.stands_for(count) {
      if can_spread(@setup.on_stands(stands), count) { return count - @lamps.size }
    }
  }

  0
}

fn can_spread(setup: Setup, count: LampCount) -> Bool {
  if not rig.can_carry(setup, count) { return false }
  if setup.has_places() { return not placed.rows_for(setup, count).is_empty() }
  rig.has_room(setup, rig.arrange(setup, count, setup.hall.stage_width))
}

// Whether it's only the hall's places that keep the stage from being covered.
pub fn Plan.is_held_back_by_places(self) -> Bool {
  claim every shortage: Shortage {
    cleared = Plan(@setup.at_places([]), shortage: shortage)
    result == (not @is_covered() and @setup.has_places() and cleared.is_covered())
  }

  not @is_covered() and @setup.has_places() and has_enough_lamps(@setup.at_places([]))
}

pub fn Plan.beam(self) -> Beam { Beam.of(@setup.company) }
pub fn Plan.is_covered(self) -> Bool { @dark.is_empty() }
pub fn Plan.watts(self) -> Int { @lamps.size * @setup.company.watts }

// In centimeters.
pub fn Plan.dark_length(self) -> Int { count_dark(@setup, @readings) }

pub fn Plan.lux_range(self) -> (F64, F64) {
  // The page promises that every face gets at least the first of these.
  claim every reading in @readings { not (reading.lux < result.0 or reading.lux > result.1) }
  claim if @is_covered() { result.0 >= F64(@setup.company.lux_needed) }

  var least = F64.infinity(), most = 0.0
  for reading in @readings {
    (least, most) = (min(least, reading.lux), max(most, reading.lux))
  }

  (least, most)
}

// The x of each stand, in meters from the center line and from left to right.
pub fn Plan.stand_xs(self) -> List<F64> {
  // These few stands hold every lamp, and none of them is empty.
  claim result.size <= @setup.company.stands
  claim every lamp in @lamps {
    lamp.stand < result.size and identical(result[lamp.stand], lamp.at.x)
  }

  claim every stand in 0..result.size {
    any lamp in @lamps { lamp.stand == stand }
  }

  var xs = List<F64>()
  for lamp in @lamps {
    if lamp.stand == xs.size { xs.push(lamp.at.x) }
  }

  xs
}

pub fn Plan.has_stand_at(self, place: Place) -> Bool {
  @lamps.any(lamp => space.on_tape(@setup, lamp.at.x) == place)
}

// The part of the actors' line that's inside one lamp's beam.
pub fn Plan.lit_by(self, lamp: Lamp) -> Stretch? {
  beam = @beam()
  flags = List.filled_by(
    @readings.size,
    spot => coverage.reading_at(@setup, beam, [lamp], spot).is_in_beam(),
  )
  stretches_where(flags).first()
}
