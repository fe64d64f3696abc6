// A plan as shapes in the hall, which each picture then draws from its own side.
import ./light { Lamp }
import ./plan { Plan }
import ./pools { Cone, Pools }
import ./setup { Setup }
import ./shadow { Shadow }
import ./space { Point }

// All that one lamp does. Lamps are numbered from 1 on the left, and the solo lamp is last.
pub data Throw { key number: Int, is_solo: Bool, lamp: Lamp, pools: Pools, shadow: Shadow }

pub data Scene { throws: List<Throw>, actor: List<Point>, face: Point }

pub fn Scene.of(plan: Plan, actor_spot: Int) -> Scene {
  // The pictures show the plan's own lamps, and only give an oval to a beam of the angle that was
  // entered if it meets the floor.
  spec half_entered = F64(plan.setup.company.beam_angle).to_radians() / 2.0
  claim result.throws.size == plan.lamps.size
  claim every index, throw in result.throws {
    throw.number == index + 1 and identical(throw.lamp, plan.lamps[index])
  }

  claim every throw in result.throws {
    if throw.pools.meets_floor() {
      pools.meets_hall_floor(throw.lamp, half_entered)
        or pools.meets_stage_floor(plan.setup, throw.lamp, half_entered)
    }
  }

  setup = plan.setup
  face = space.face_at(setup, space.spot_x(setup, actor_spot))
  actor = shadow.cutout(setup, face.x)
  half_angle = plan.beam().half_angle
  throws = List.filled_by(plan.lamps.size, index => {
    cone = Cone(plan.lamps[index], half_angle)
    Throw {
      number: index + 1,
      is_solo: plan.is_solo(index),
      lamp: cone.lamp,
      pools: cone.pools(setup),
      shadow: shadow.cast(setup, cone, actor),
    }
  })

  Scene { throws, actor, face }
}

// The lamp that points most nearly at the actor. The solo lamp often points just as another does,
// and then it's the one.
pub fn Scene.key_light(self) -> Throw? {
  @throws.min_by(throw => (throw.lamp.off_axis(@face).ordered_bits(), not throw.is_solo))
}

// The air that a beam passes through, as the corners of two convex solids. One holds the light that
// stops short of the stage, and the other the light that passes over its edge.
pub fn Throw.solids(self) -> List<List<Point>> {
  [
    @pools.hall_floor + @pools.stage_front + [@lamp.at],
    @pools.stage_floor + @pools.wall + [@lamp.at],
  ]
}

test "the key light is the one that's aimed nearest to the actor" {
  plan = Plan(Setup {})
  expect [10, 400, 600].map(spot => Scene.of(plan, spot).key_light()?.number else 0) == [1, 2, 3]
}
