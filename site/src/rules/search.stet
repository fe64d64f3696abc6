// Looks for arrangements that leave no dark gap.
import ./light { Beam, Lamp, Reading, Sweep }
import ./placed
import ./rig
import ./setup { Hall, LampCount, Setup, StandCount, most_lamps }
import ./space

part brightness_proofs
part search_proofs

// Each lamp's share of a span, in centimeters. It's never wider than the widest stage.
type Spacing = Int where 0 <= it <= 2400

// The lamps that go up, and how many stands they're on.
pub data Layout { stands: StandCount, lamps: List<Lamp> }

pub fn reading_at(setup: Setup, beam: Beam, lamps: [Lamp], spot: Int) -> Reading {
  light.measure(setup, beam, lamps, space.face_at(setup, space.spot_x(setup, spot)))
}

// Whether every face is lit.
pub fn covers(setup: Setup, lamps: [Lamp]) -> Bool {
  claim result == every spot in 0..setup.hall.stage_width {
    reading_at(setup, Beam.of(setup.company), lamps, spot).is_lit(setup.company)
  }

  beam = Beam.of(setup.company)
  for spot in 0..setup.hall.stage_width {
    if not reading_at(setup, beam, lamps, spot).is_lit(setup.company) { return false }
  }

  true
}

// Whether the spots from `first` to `last` are all lit. It passes a whole run of spots at once
// where it can, and so is far quicker than `covers`, which has the last word.
fn are_lit(setup: Setup, beam: Beam, lamps: [Lamp], first: Size, last: Size) -> Bool {
  require first <= last < setup.hall.stage_width
  decreases last - first
  claim result or any spot in first..=last {
    not reading_at(setup, beam, lamps, spot).is_lit(setup.company)
  }

  if first == last {
    return reading_at(setup, beam, lamps, first).is_lit(setup.company)
  }

  left = space.face_at(setup, space.spot_x(setup, first))
  right = space.face_at(setup, space.spot_x(setup, last))
  if light.least_between(setup, beam, lamps, left, right).is_lit(setup.company) { return true }
  middle = (first + last) / 2
  are_lit(setup, beam, lamps, first, middle) and are_lit(setup, beam, lamps, middle + 1, last)
}

// The same as `covers`, but quicker to say no, above all if the spot `weakest` is dark.
pub fn lights_all(setup: Setup, beam: Beam, lamps: [Lamp], weakest: Size) -> Bool {
  proved require identical(beam, Beam.of(setup.company))
  claim result == covers(setup, lamps)

  width = setup.hall.stage_width
  (weakest >= width or reading_at(setup, beam, lamps, weakest).is_lit(setup.company))
    and are_lit(setup, beam, lamps, 0, width - 1)
    and covers(setup, lamps)
}

// Whether `count` lamps can be rigged at this span, and light the line apart from the margins.
fn lights(setup: Setup, beam: Beam, count: LampCount, margin: Size, span: Int) -> Bool {
  require 2 * margin < setup.hall.stage_width

  lamps = rig.arrange(setup, count, span)
  rig.has_room(setup, lamps)
    and are_lit(setup, beam, lamps, margin, setup.hall.stage_width - 1 - margin)
    and (margin > 0 or covers(setup, lamps))
}

// This is only false if `lights` is, at every span from `narrow` to `wide`.
fn may_light(
  setup: Setup,
  beam: Beam,
  count: LampCount,
  margin: Size,
  narrow: Int,
  wide: Int,
) -> Bool {
  if not rig.has_room(setup, rig.arrange(setup, count, wide)) { return false }
  sweeps = rig.sweeps(setup, count, narrow, wide)
  weak_spots(setup, beam, sweeps, margin).all(spot => {
    face = space.face_at(setup, space.spot_x(setup, spot))
    light.most_from(setup, beam, sweeps, face).is_lit(setup.company)
  })
}

// The spots that are likeliest to be dark: the two ends, those that a beam just fails to reach, and
// those halfway from one aim to the next.
fn weak_spots(setup: Setup, beam: Beam, sweeps: [Sweep], margin: Size) -> List<Int> {
  last = setup.hall.stage_width - 1 - margin
  var spots: List<Int> = [margin, last]
  for Sweep { left, right } in sweeps {
    from = space.on_tape(setup, left.lands_at(setup, -beam.half_angle))
    to = space.on_tape(setup, right.lands_at(setup, beam.half_angle))
    if margin < from <= last { spots.push(from - 1) }
    if margin < to <= last { spots.push(to) }
  }

  for index in 1..sweeps.size {
    halfway = space.on_tape(setup, (sweeps[index - 1].right.aim.x + sweeps[index].left.aim.x) / 2.0)
    if margin < halfway < last { spots.push(halfway) }
  }

  spots
}

// Finds a spacing from `least` to `most` that lights the line apart from the margins. It goes by
// halves, so as to rule out many at a time, and first tries the half that's nearer to `wanted`.
fn find_spacing(
  setup: Setup,
  beam: Beam,
  count: LampCount,
  margin: Size,
  wanted: Spacing,
  least: Spacing,
  most: Spacing,
) -> Spacing? {
  require 2 * margin < setup.hall.stage_width, least <= most
  decreases most - least
  claim if result is some(spacing) { lights(setup, beam, count, margin, spacing * count) }

  if least == most {
    return if lights(setup, beam, count, margin, least * count) { least } else { none }
  }

  if not may_light(setup, beam, count, margin, least * count, most * count) { return none }
  middle = (least + most) / 2
  if wanted <= middle {
    find_spacing(setup, beam, count, margin, wanted, least, middle)
      else find_spacing(setup, beam, count, margin, wanted, middle + 1, most)
  } else {
    find_spacing(setup, beam, count, margin, wanted, middle + 1, most)
      else find_spacing(setup, beam, count, margin, wanted, least, middle)
  }
}

// At this spacing, the outer lamps' shares are centered on the very ends of the stage.
fn widest_spacing(setup: Setup, count: LampCount) -> Spacing {
  if count > 1 { setup.hall.stage_width / (count - 1) } else { 0 }
}

// Finds the span that lights a wide stretch in the middle without a gap. It narrows down the dark
// margin by halves.
pub fn middle_span(setup: Setup, count: LampCount) -> Int? {
  narrow_margin(setup, Beam.of(setup.company), count, 0, setup.hall.stage_width / 2)
}

// Looks for a margin that's over `too_small` and under `enough`.
fn narrow_margin(
  setup: Setup,
  beam: Beam,
  count: LampCount,
  too_small: Size,
  enough: Size,
) -> Int? {
  require too_small < enough <= setup.hall.stage_width / 2
  decreases enough - too_small

  if enough - too_small == 1 { return none }
  margin = (too_small + enough) / 2
  widest = widest_spacing(setup, count)
  spacing = find_spacing(setup, beam, count, margin, widest, 0, widest)
    else return narrow_margin(setup, beam, count, margin, enough)
  narrow_margin(setup, beam, count, too_small, margin) else (spacing * count)
}

// Finds a span at which `count` lamps cover the whole stage. Equal shares come first.
pub fn covering_span(setup: Setup, count: LampCount) -> Int? {
  claim if result is some(span) { covers(setup, rig.arrange(setup, count, span)) }
  claim if result is some(span) { rig.has_room(setup, rig.arrange(setup, count, span)) }

  spec equal_shares = rig.arrange(setup, count, setup.hall.stage_width)
  claim if rig.has_room(setup, equal_shares) and covers(setup, equal_shares) {
    result == setup.hall.stage_width
  }

  (beam, width) = (Beam.of(setup.company), setup.hall.stage_width)
  if lights(setup, beam, count, 0, width) { return width }
  (equal, widest) = (width / max(count, 1), widest_spacing(setup, count))
  spacing = try find_spacing(setup, beam, count, 0, equal, 0, widest)
  spacing * count
}

// Finds how `count` lamps cover the whole stage from the stands at hand.
pub fn covering_lamps(setup: Setup, count: LampCount) -> List<Lamp>? {
  claim if result is some(lamps) {
    lamps.size == count and rig.can_be_rigged(setup, lamps) and covers(setup, lamps)
  }

  if not rig.can_carry(setup, count) { return none }
  if count > 0 and setup.has_places() { return placed.covering_lamps(setup, count) }
  span = try covering_span(setup, count)
  proof rig.even_shares_are_safe(setup, count, span)
  rig.arrange(setup, count, span)
}

pub fn can_cover(setup: Setup, count: LampCount, stands: StandCount) -> Bool {
  covering_lamps(setup.on_stands(stands), count) is not none
}

// The fewest lamps, up to `most`, that cover the stage on any number of the company's stands,
// whether or not the company may use that many.
pub fn lamps_needed(setup: Setup, most: LampCount = most_lamps) -> LampCount? {
  claim if result is some(count) {
    1 <= count <= most
      and any stands in 1..=min(count, setup.company.stands) { can_cover(setup, count, stands) }
  }

  claim every fewer in 1..(result else most + 1) {
    every stands in 1..=min(fewer, setup.company.stands) {
      can_cover(setup, fewer, stands) returns _ and not can_cover(setup, fewer, stands)
    }
  }

  claim terminates
  claim never panics except ["deep recursion"]

  for count in 1..=most {
    for stands in 1..=min(count, setup.company.stands) {
      if can_cover(setup, count, stands) { return count }
    }
  }

  none
}

// For a stage that the lamps allowed can't cover, the fewest stands that would let them.
pub fn stands_needed(setup: Setup) -> StandCount? {
  claim if result is some(fewest) {
    any count in fewest..=setup.lamps_allowed() { can_cover(setup, count, fewest) }
  }

  claim every fewer in setup.company.stands + 1..(result else setup.lamps_allowed() + 1) {
    every count in fewer..=setup.lamps_allowed() { not can_cover(setup, count, fewer) }
  }

  claim terminates
  claim never panics except ["deep recursion"]

  for stands in setup.company.stands + 1..=setup.lamps_allowed() {
    for count in stands..=setup.lamps_allowed() {
      if can_cover(setup, count, stands) { return stands }
    }
  }

  none
}

// Covers the stage with the lamps allowed. More stands give more even light, so one stays in the
// van only if no layout covers with it at hand. But no lamp goes up just to fill a stand.
pub fn covering_layout(setup: Setup) -> Layout? {
  claim (result is none) == every count in 1..=setup.lamps_allowed() {
    every stands in 1..=min(count, setup.company.stands) { not can_cover(setup, count, stands) }
  }

  claim if result is some(found) {
    1 <= found.stands <= found.lamps.size <= setup.lamps_allowed()
      and found.stands <= setup.company.stands
      and covering_lamps(setup.on_stands(found.stands), found.lamps.size) is some(lamps)
      and identical(lamps, found.lamps)
  }

  claim if result is some(found) {
    rig.can_be_rigged(setup, found.lamps) and covers(setup, found.lamps)
  }

  // No fewer lamps would do on those stands.
  claim if result is some(found) {
    every fewer in 1..found.lamps.size { not can_cover(setup, fewer, min(fewer, found.stands)) }
  }

  // Lamps only share a stand if no plan on more stands covers.
  claim if result is some(found) and found.stands < found.lamps.size {
    every more in found.stands + 1..=setup.company.stands {
      every count in more..=setup.lamps_allowed() { not can_cover(setup, count, more) }
    }
  }

  claim terminates
  claim never panics except ["deep recursion"]

  for at_hand in reverse 1..=setup.stands_for(setup.lamps_allowed()) {
    for count in 1..=setup.lamps_allowed() {
      stands = min(count, at_hand)
      if covering_lamps(setup.on_stands(stands), count) is some(lamps) {
        return Layout { stands, lamps }
      }
    }
  }

  none
}
