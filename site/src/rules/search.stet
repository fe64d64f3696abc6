// Looks for arrangements that leave no dark gap.
import ./light { Beam, Lamp, Reading }
import ./rig { Layout }
import ./setup { LampCount, Setup, StandCount, most_lamps }
import ./space

part search_proofs

const spread_steps = 4

pub fn reading_at(setup: Setup, beam: Beam, lamps: [Lamp], spot: Int) -> Reading {
  light.measure(setup, beam, lamps, space.face_at(setup, space.spot_x(setup, spot)))
}

// Whether every face is lit.
pub fn covers(setup: Setup, lamps: [Lamp]) -> Bool {
  claim result == every spot in 0..setup.hall.stage_width {
    reading_at(setup, Beam.of(setup.company), lamps, spot).is_lit(setup.company)
  }

  beam = Beam.of(setup.company)
  for spot in 0..setup.hall.stage_width {
    if not reading_at(setup, beam, lamps, spot).is_lit(setup.company) { return false }
  }

  true
}

// Whether the spots from `first` to `last` are all lit. It passes a whole run of spots at once
// where it can, and so is far quicker than `covers`, which has the last word.
fn are_lit(setup: Setup, beam: Beam, lamps: [Lamp], first: Size, last: Size) -> Bool {
  require first <= last < setup.hall.stage_width
  decreases last - first

  if first == last {
    return reading_at(setup, beam, lamps, first).is_lit(setup.company)
  }

  left = space.face_at(setup, space.spot_x(setup, first))
  right = space.face_at(setup, space.spot_x(setup, last))
  if light.least_between(setup, beam, lamps, left, right).is_lit(setup.company) { return true }
  middle = (first + last) / 2
  are_lit(setup, beam, lamps, first, middle) and are_lit(setup, beam, lamps, middle + 1, last)
}

// Finds a span for `rig.arrange` at which `count` lamps light the line, apart from the margins.
// Equal shares come first. But the ends of the line have no neighbor to help light them, so it then
// tries moving the lamps apart, until the outer ones are at the very ends.
pub fn spread_span(setup: Setup, beam: Beam, count: LampCount, margin: Size) -> Int? {
  require 2 * margin < setup.hall.stage_width

  stands = setup.stands_for(count)
  narrowest = if stands > 1 { rig.least_gap * stands } else { 0 }
  width = max(setup.hall.stage_width - 2 * margin, narrowest)
  slack = if count > 1 { width / (count - 1) } else { 0 }
  last = setup.hall.stage_width - 1 - margin
  for step in 0..=spread_steps {
    span = width + slack * step / spread_steps
    lamps = rig.arrange(setup, count, span)
    if not rig.has_room(setup, lamps) { continue }

    // Most tries leave an end dark, and one reading shows that.
    if are_lit(setup, beam, lamps, margin, margin) and are_lit(setup, beam, lamps, margin, last) {
      return span
    }
  }

  none
}

// Finds the span that lights a wide stretch in the middle without a gap. It narrows down the dark
// margin by halves.
pub fn middle_span(setup: Setup, count: LampCount) -> Int? {
  narrow_margin(setup, Beam.of(setup.company), count, 0, setup.hall.stage_width / 2)
}

// Looks for a margin that's over `too_small` and under `enough`.
fn narrow_margin(
  setup: Setup,
  beam: Beam,
  count: LampCount,
  too_small: Size,
  enough: Size,
) -> Int? {
  require too_small < enough <= setup.hall.stage_width / 2
  decreases enough - too_small

  if enough - too_small == 1 { return none }
  margin = (too_small + enough) / 2
  span = spread_span(setup, beam, count, margin)
    else return narrow_margin(setup, beam, count, margin, enough)
  narrow_margin(setup, beam, count, too_small, margin) else span
}

// Finds a span at which `count` lamps cover the whole stage. It tries every span that a plan falls
// back on with too few lamps, since lighting the middle sometimes lights the ends too.
pub fn covering_span(setup: Setup, count: LampCount) -> Int? {
  claim if result is some(span) { covers(setup, rig.arrange(setup, count, span)) }
  claim if result is some(span) { rig.has_room(setup, rig.arrange(setup, count, span)) }

  if_covering(setup, count, setup.hall.stage_width)
    else if_covering(setup, count, spread_span(setup, Beam.of(setup.company), count, 0))
    else if_covering(setup, count, middle_span(setup, count))
}

fn if_covering(setup: Setup, count: LampCount, span: Int?) -> Int? {
  lamps = rig.arrange(setup, count, try span)
  if rig.has_room(setup, lamps) and covers(setup, lamps) { span } else { none }
}

pub fn can_cover(setup: Setup, count: LampCount, stands: StandCount) -> Bool {
  covering_span(setup.on_stands(stands), count) is not none
}

// The fewest lamps, up to `most`, that cover the stage on any number of the company's stands,
// whether or not the company may use that many.
pub fn lamps_needed(setup: Setup, most: LampCount = most_lamps) -> LampCount? {
  claim if result is some(count) {
    1 <= count <= most
      and any stands in 1..=min(count, setup.company.stands) { can_cover(setup, count, stands) }
  }

  claim every fewer in 1..(result else most + 1) {
    every stands in 1..=min(fewer, setup.company.stands) { not can_cover(setup, fewer, stands) }
  }

  for count in 1..=most {
    for stands in 1..=min(count, setup.company.stands) {
      if can_cover(setup, count, stands) { return count }
    }
  }

  none
}

// Covers the stage with the lamps allowed. More stands give more even light, so one stays in the
// van only if no layout covers with it at hand. But no lamp goes up just to fill a stand.
pub fn covering_layout(setup: Setup) -> Layout? {
  claim (result is none) == every count in 1..=setup.lamps_allowed() {
    every stands in 1..=min(count, setup.company.stands) { not can_cover(setup, count, stands) }
  }

  claim if result is some(found) {
    1 <= found.stands <= found.count <= setup.lamps_allowed()
      and found.stands <= setup.company.stands
      and covering_span(setup.on_stands(found.stands), found.count) is some(span)
      and identical(span, found.span)
  }

  // No fewer lamps would do on those stands.
  claim if result is some(found) {
    every fewer in 1..found.count { not can_cover(setup, fewer, min(fewer, found.stands)) }
  }

  // Lamps only share a stand if no plan on more stands covers.
  claim if result is some(found) and found.stands < found.count {
    every more in found.stands + 1..=setup.company.stands {
      every count in more..=setup.lamps_allowed() { not can_cover(setup, count, more) }
    }
  }

  for at_hand in reverse 1..=setup.stands_for(setup.lamps_allowed()) {
    for count in 1..=setup.lamps_allowed() {
      stands = min(count, at_hand)
      if covering_span(setup.on_stands(stands), count) is some(span) {
        return Layout { count, stands, span }
      }
    }
  }

  none
}
