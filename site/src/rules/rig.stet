// What's asked of every rig, and where a given number of lamps stand and point in a hall without
// places.
import ./light { Lamp, Sweep }
import ./setup { LampCount, Setup }
import ./space

part rig_proofs

// In centimeters. Any closer, and the stands' legs collide.
pub const least_gap = 100

// Whether these lamps keep to all that's asked of a rig, on the stands at hand.
pub spec fn can_be_rigged(setup: Setup, lamps: [Lamp]) -> Bool {
  lamps.all(lamp => 0 <= lamp.stand < setup.company.stands)
    and are_set_as_entered(setup, lamps)
    and are_at_whole_centimeters(setup, lamps)
    and share_their_stands(lamps)
    and skip_no_stand(lamps)
    and stand_a_meter_apart(setup, lamps)
    and overload_no_stand(setup, lamps)
    and keep_to_places(setup, lamps)
}

// Whether the sheet gives one of the hall's places for each stand, if the hall has any.
pub spec fn keep_to_places(setup: Setup, lamps: [Lamp]) -> Bool {
  setup.hall.places.is_empty() or every lamp in lamps {
    any place in setup.hall.places { space.on_tape(setup, lamp.at.x) == place }
  }
}

pub spec fn overload_no_stand(setup: Setup, lamps: [Lamp]) -> Bool {
  every stand: Int {
    lamps.count(lamp => lamp.stand == stand) <= setup.company.lamps_per_stand
  }
}

// Whether each lamp is at the height and distance that were entered, and aims at a face on the
// actors' line.
pub spec fn are_set_as_entered(setup: Setup, lamps: [Lamp]) -> Bool {
  every lamp in lamps {
    lamp.at.z == F64(setup.hall.stand_height) / 100.0
      and lamp.at.y == -(F64(setup.hall.distance) / 100.0)
      and lamp.aim.z == F64(setup.hall.stage_height + setup.company.face_height) / 100.0
      and lamp.aim.y == F64(setup.hall.actors_depth) / 100.0
  }
}

// Whether the sheet, which gives whole centimeters, can say just where each stand and aim is.
pub spec fn are_at_whole_centimeters(setup: Setup, lamps: [Lamp]) -> Bool {
  every lamp in lamps {
    space.is_whole_centimeter(setup.hall.stage_width, lamp.at.x)
      and space.is_whole_centimeter(setup.hall.stage_width, lamp.aim.x)
  }
}

// Whether lamps with one stand number are in one place, so that one stand can hold them.
pub spec fn share_their_stands(lamps: [Lamp]) -> Bool {
  every lamp in lamps {
    every other in lamps { lamp.stand != other.stand or identical(lamp.at, other.at) }
  }
}

// Whether the sheet's places for any two stands are at least a meter apart.
pub spec fn stand_a_meter_apart(setup: Setup, lamps: [Lamp]) -> Bool {
  every lamp in lamps {
    every other in lamps {
      lamp.stand >= other.stand
        or space.on_tape(setup, other.at.x) - space.on_tape(setup, lamp.at.x) >= 100
    }
  }
}

// Whether the stands are numbered from 0, in the lamps' order and with none skipped.
pub spec fn skip_no_stand(lamps: [Lamp]) -> Bool {
  (lamps.is_empty() or lamps[0].stand == 0)
    and every index in 1..lamps.size { 0 <= lamps[index].stand - lamps[index - 1].stand <= 1 }
}

// Whether each stand is far enough from the one before it.
pub fn has_room(setup: Setup, lamps: [Lamp]) -> Bool {
  claim if share_their_stands(lamps) and skip_no_stand(lamps) {
    result == stand_a_meter_apart(setup, lamps)
  }

  for index in 1..lamps.size {
    (left, right) = (lamps[index - 1], lamps[index])
    gap = space.on_tape(setup, right.at.x).saturating_sub(space.on_tape(setup, left.at.x))
    if left.stand != right.stand and gap < least_gap { return false }
  }

  true
}

// Whether the stands at hand can carry this many lamps, if they share them evenly.
pub fn can_carry(setup: Setup, count: LampCount) -> Bool {
  count <= setup.lamps_carried(setup.company.stands)
}

// Shares `span` centimeters of the actors' line, centered on the stage, among `count` lamps. Each
// stand faces the middle of its lamps' share, and lamps that share a stand fan out across it.
pub fn arrange(setup: Setup, count: LampCount, span: Int) -> List<Lamp> {
  claim result.size == count
  claim every lamp in result { 0 <= lamp.stand < setup.company.stands }
  claim are_set_as_entered(setup, result) and share_their_stands(result) and skip_no_stand(result)
  claim are_at_whole_centimeters(setup, result)

  stands = assign_stands(count, min(count, setup.company.stands))
  share = space.meters(span) / F64(count)
  List.filled_by(count, index => {
    stand = stands[index]
    first = stands.count(other => other < stand)
    sharing = stands.count(other => other == stand)
    from_center = F64(2 * first + sharing - count) * F64(span) / F64(2 * count)
    position = F64(setup.hall.stage_width) / 2.0 + from_center
    offset = fan_offset(space.reach(setup), F64(sharing) * share, index - first, sharing)
    Lamp(
      stand,
      space.stand_top(setup, rounded_x(setup, position)),
      space.face_at(setup, rounded_x(setup, position + offset * 100.0)),
    )
  })
}

// Where each lamp can be at the spans from `narrow` to `wide`. As the span grows, a stand only
// moves one way and a lamp only turns one way, but for the centimeter that rounding can add to a
// turn.
pub fn sweeps(setup: Setup, count: LampCount, narrow: Int, wide: Int) -> List<Sweep> {
  (starts, ends) = (arrange(setup, count, narrow), arrange(setup, count, wide))
  List.filled_by(count, index => {
    (start, end) = (starts[index], ends[index])
    (start_offset, end_offset) = (start.aim.x - start.at.x, end.aim.x - end.at.x)
    Sweep {
      left: moved(setup, start, min(start.at.x, end.at.x), min(start_offset, end_offset) - 0.01),
      right: moved(setup, start, max(start.at.x, end.at.x), max(start_offset, end_offset) + 0.01),
    }
  })
}

fn moved(setup: Setup, lamp: Lamp, x: F64, offset: F64) -> Lamp {
  Lamp(lamp.stand, space.stand_top(setup, x), space.face_at(setup, x + offset))
}

// The sheet gives whole centimeters, so that's where a lamp is put, and where it's judged.
fn rounded_x(setup: Setup, centimeters: F64) -> F64 {
  claim space.is_whole_centimeter(setup.hall.stage_width, result)

  space.tape_x(setup, centimeters.round().to_int_clamped())
}

// Says which stand each lamp goes on, from left to right and as evenly as can be.
fn assign_stands(lamps: LampCount, stands: LampCount) -> List<Int> {
  List.filled_by(lamps, lamp => (2 * lamp + 1) * stands / (2 * lamps))
}

// How far to the side of its stand a lamp aims. A beam covers an angle and not a distance, so the
// lamps of a fan divide the angle equally.
fn fan_offset(reach: F64, width: F64, index: Int, count: Int) -> F64 {
  half_sweep = (width / 2.0).atan2(reach)
  reach * (half_sweep * F64(2 * index + 1 - count) / F64(count)).tan()
}
