// Where one more lamp would hang and point, to make the center of the stage brighter.
import ./light { Lamp }
import ./setup { Place, Setup }
import ./space

// On the sheet's tape.
pub fn center(setup: Setup) -> Place {
  claim setup.hall.stage_width <= 2 * result <= setup.hall.stage_width + 1

  (setup.hall.stage_width + 1) / 2
}

// Whether the lamp hangs on the stand of these that's nearest the center, or on the left of two
// that are equally near, and is aimed at a face at the center.
pub spec fn is_placed(setup: Setup, lamps: [Lamp], lamp: Lamp) -> Bool {
  (at, middle) = (space.on_tape(setup, lamp.at.x), center(setup))
  space.on_tape(setup, lamp.aim.x) == middle
    and (any other in lamps { other.stand == lamp.stand and identical(other.at, lamp.at) })
    and every other in lamps {
      rival = space.on_tape(setup, other.at.x)
      (gap, rival_gap) = (max(at - middle, middle - at), max(rival - middle, middle - rival))
      gap < rival_gap or (gap == rival_gap and at <= rival)
    }
}

// The solo lamp that goes with these, whether or not the limits allow it.
pub fn lamp_for(setup: Setup, lamps: [Lamp]) -> Lamp? {
  claim (result is none) == lamps.is_empty()
  claim if result is some(lamp) { is_placed(setup, lamps, lamp) }

  nearest = try lamps.min_by(lamp => {
    place = space.on_tape(setup, lamp.at.x)
    ((place - center(setup)).abs(), place)
  })

  Lamp(nearest.stand, nearest.at, space.face_at(setup, space.tape_x(setup, center(setup))))
}

// Whether the stand already carries all that it safely can.
pub fn is_full(setup: Setup, lamps: [Lamp], stand: Int) -> Bool {
  lamps.count(lamp => lamp.stand == stand) >= setup.company.lamps_per_stand
}
