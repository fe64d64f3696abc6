// A plan as shapes in the hall, which each picture then draws from its own side.
import ./light { Lamp }
import ./plan { Plan }
import ./pools { Cone, Pools }
import ./setup { Setup }
import ./shadow { Shadow }
import ./space { Point }

// All that one lamp does. Lamps are numbered from 1 on the left.
pub data Throw { key number: Int, lamp: Lamp, pools: Pools, shadow: Shadow }

pub data Scene { throws: List<Throw>, actor: List<Point>, face: Point }

pub fn Scene.of(plan: Plan, actor_spot: Int) -> Scene {
  setup = plan.setup
  face = space.face_at(setup, space.spot_x(setup, actor_spot))
  actor = shadow.cutout(setup, face.x)
  half_angle = plan.beam().half_angle
  throws = List.filled_by(plan.lamps.size, index => {
    cone = Cone(plan.lamps[index], half_angle)
    Throw {
      number: index + 1,
      lamp: cone.lamp,
      pools: cone.pools(setup),
      shadow: shadow.cast(setup, cone, actor),
    }
  })

  Scene { throws, actor, face }
}

// The lamp that points most nearly at the actor.
pub fn Scene.key_light(self) -> Throw? {
  @throws.min_by(throw => throw.lamp.off_axis(@face).ordered_bits())
}

// The air that a beam passes through, as the corners of two convex solids. One holds the light that
// stops short of the stage, and the other the light that passes over its edge.
pub fn Throw.solids(self) -> List<List<Point>> {
  [
    @pools.hall_floor + @pools.stage_front + [@lamp.at],
    @pools.stage_floor + @pools.wall + [@lamp.at],
  ]
}

test "the key light is the one that's aimed nearest to the actor" {
  plan = Plan(Setup {})
  expect [10, 400, 600].map(spot => Scene.of(plan, spot).key_light()?.number else 0) == [1, 2, 3]
}
