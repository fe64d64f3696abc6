// The search in a hall without places. The lamps take equal shares of a span that's centered on the
// stage, so all that it looks for is their spacing.
import ./coverage
import ./light { Beam, Sweep }
import ./rig
import ./setup { LampCount, Setup }
import ./space

part spaced_proofs

// Each lamp's share of a span, in centimeters. It's never wider than the widest stage.
type Spacing = Int where 0 <= it <= 2400

// Whether `count` lamps can be rigged at this span, and light the line apart from the margins.
fn lights(setup: Setup, beam: Beam, count: LampCount, margin: Size, span: Int) -> Bool {
  require 2 * margin < setup.hall.stage_width

  lamps = rig.arrange(setup, count, span)
  rig.has_room(setup, lamps)
    and coverage.are_lit(setup, beam, lamps, margin, setup.hall.stage_width - 1 - margin)
    and (margin > 0 or coverage.covers(setup, lamps))
}

// This is only false if `lights` is, at every span from `narrow` to `wide`.
fn some_span_may_light(
  setup: Setup,
  beam: Beam,
  count: LampCount,
  margin: Size,
  narrow: Int,
  wide: Int,
) -> Bool {
  if not rig.has_room(setup, rig.arrange(setup, count, wide)) { return false }
  sweeps = rig.sweeps(setup, count, narrow, wide)
  weak_spots(setup, beam, sweeps, margin).all(spot => {
    face = space.face_at(setup, space.spot_x(setup, spot))
    light.most_from(setup, beam, sweeps, face).is_lit(setup.company)
  })
}

// The spots that are likeliest to be dark: the two ends, those that a beam just fails to reach, and
// those halfway from one aim to the next.
fn weak_spots(setup: Setup, beam: Beam, sweeps: [Sweep], margin: Size) -> List<Int> {
  last = setup.hall.stage_width - 1 - margin
  var spots: List<Int> = [margin, last]
  for Sweep { left, right } in sweeps {
    from = space.on_tape(setup, left.lands_at(setup, -beam.half_angle))
    to = space.on_tape(setup, right.lands_at(setup, beam.half_angle))
    if margin < from <= last { spots.push(from - 1) }
    if margin < to <= last { spots.push(to) }
  }

  for index in 1..sweeps.size {
    halfway = space.on_tape(setup, (sweeps[index - 1].right.aim.x + sweeps[index].left.aim.x) / 2.0)
    if margin < halfway < last { spots.push(halfway) }
  }

  spots
}

// Finds a spacing from `least` to `most` that lights the line apart from the margins. It goes by
// halves, so as to rule out many at a time, and first tries the half that's nearer to `wanted`.
fn find_spacing(
  setup: Setup,
  beam: Beam,
  count: LampCount,
  margin: Size,
  wanted: Spacing,
  least: Spacing,
  most: Spacing,
) -> Spacing? {
  require 2 * margin < setup.hall.stage_width, least <= most
  decreases most - least
  claim if result is some(spacing) { lights(setup, beam, count, margin, spacing * count) }

  if least == most {
    return if lights(setup, beam, count, margin, least * count) { least } else { none }
  }

  if not some_span_may_light(setup, beam, count, margin, least * count, most * count) {
    return none
  }

  middle = (least + most) / 2
  if wanted <= middle {
    find_spacing(setup, beam, count, margin, wanted, least, middle)
      else find_spacing(setup, beam, count, margin, wanted, middle + 1, most)
  } else {
    find_spacing(setup, beam, count, margin, wanted, middle + 1, most)
      else find_spacing(setup, beam, count, margin, wanted, least, middle)
  }
}

// At this spacing, the outer lamps' shares are centered on the very ends of the stage.
fn widest_spacing(setup: Setup, count: LampCount) -> Spacing {
  if count > 1 { setup.hall.stage_width / (count - 1) } else { 0 }
}

// Finds the span that lights a wide stretch in the middle without a gap. It narrows down the dark
// margin by halves.
pub fn middle_span(setup: Setup, count: LampCount) -> Int? {
  span_for_least_margin(setup, Beam.of(setup.company), count, 0, setup.hall.stage_width / 2)
}

// Looks for a margin that's over `too_small` and under `enough`.
fn span_for_least_margin(
  setup: Setup,
  beam: Beam,
  count: LampCount,
  too_small: Size,
  enough: Size,
) -> Int? {
  require too_small < enough <= setup.hall.stage_width / 2
  decreases enough - too_small

  if enough - too_small == 1 { return none }
  margin = (too_small + enough) / 2
  widest = widest_spacing(setup, count)
  spacing = find_spacing(setup, beam, count, margin, widest, 0, widest)
    else return span_for_least_margin(setup, beam, count, margin, enough)
  span_for_least_margin(setup, beam, count, too_small, margin) else (spacing * count)
}

// Finds a span at which `count` lamps cover the whole stage. Equal shares come first.
pub fn covering_span(setup: Setup, count: LampCount) -> Int? {
  claim if result is some(span) { coverage.covers(setup, rig.arrange(setup, count, span)) }
  claim if result is some(span) { rig.has_room(setup, rig.arrange(setup, count, span)) }

  spec equal_shares = rig.arrange(setup, count, setup.hall.stage_width)
  claim if rig.has_room(setup, equal_shares) and coverage.covers(setup, equal_shares) {
    result == setup.hall.stage_width
  }

  (beam, width) = (Beam.of(setup.company), setup.hall.stage_width)
  if lights(setup, beam, count, 0, width) { return width }
  (equal, widest) = (width / max(count, 1), widest_spacing(setup, count))
  spacing = try find_spacing(setup, beam, count, 0, equal, 0, widest)
  spacing * count
}
