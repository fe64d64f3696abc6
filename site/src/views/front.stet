// The stage as the audience sees it, in perspective.
import vectors { vec2, vec3 }
import ../rules/plan { Plan }
import ../rules/pools { Cone }
import ../rules/scene { Scene, Throw }
import ../rules/setup { Setup }
import ../rules/space { Point }
import ../state
import ./drawing { Dot }
import ./figure { Figure, Key, Scrubbed }
import ./theater { Audience, Curtains }

const height = 400.0

// The eye is this many meters in front of the actors, and above the stage.
const eye_distance = 14.0
const eye_height = 3.6

// `scale` is the units to a meter on the actors' line, and `horizon` is the eye's level.
data Camera { eye: Point, scale: F64, horizon: F64 }

fn Camera.of(setup: Setup) -> Camera {
  actors = space.actors_y(setup)
  eye = vec3(0.0, actors - eye_distance, space.stage_level(setup) + eye_height)
  edge_drop = eye_height * eye_distance / (eye_distance - actors)

  // The stage is as wide as the graph below it, unless the actor would then be too tall to fit.
  scale = min(245.0 / space.half_width(setup), 290.0 / (edge_drop - eye_height + 2.6))
  edge = min(height - 58.0, height / 2.0 + 2.4 * scale)
  Camera { eye, scale, horizon: edge - edge_drop * scale }
}

fn Camera.seen(self, point: Point) -> Dot {
  ray = point - @eye
  vec2(drawing.width / 2.0, @horizon) + vec2(ray.x, -ray.z) * (@scale * eye_distance / ray.y)
}

fn Camera.shape(self, points: [Point]) -> Text { drawing.shape(points.map(point => @seen(point))) }

pub view Front(plan: Plan, scene: Scene) {
  live camera = Camera.of(plan.setup)

  <Figure id="front" title="From the audience" note="Drag the actor across the stage">
    <Scrubbed
      label="The stage from the audience, with pools of light and the actor’s shadows on the back wall"
      height={height}
      on.scrub={state.move_actor_to((value - drawing.width / 2.0) / @camera.scale)}
    >
      <filter
        id="soften"
        filterUnits="userSpaceOnUse"
        x="0"
        y="0"
        width={drawing.width}
        height={height}
      >
        <feGaussianBlur stdDeviation={@camera.scale * 0.22}/>
      </filter>
      <Stage setup={plan.setup} camera={@camera}/>
      for throw in scene.throws { <Glow plan={plan} throw={throw} camera={@camera}/> }
      <Curtains
        opening={@camera.scale * space.half_width(plan.setup)}
        hem={@camera.seen(vec3(0.0, 0.0, space.stage_level(plan.setup))).y}
        height={height}
      />
      <FaceLine plan={plan} scene={scene} camera={@camera}/>
      <path class="unlit" d={@camera.shape(scene.actor)}/>
      for throw in scene.throws {
        <path class="lit-part" opacity={strength(plan, throw)} d={@camera.shape(throw.shadow.lit)}/>
      }
      <Audience height={height}/>
    </Scrubbed>
    <footer class="legend">
      <Key kind="patch" label="Each lamp’s patch where the actors stand"/>
      <Key kind="gap" label="Dark at face height"/>
    </footer>
  </Figure>
}

view Stage(setup: Setup, camera: Camera) {
  live level = space.stage_level(setup)
  live back = camera.seen(vec3(0.0, space.wall_y(setup), @level)).y

  <rect class="backdrop" width={drawing.width} height={@back}/>
  <rect class="boards" y={@back} width={drawing.width} height={height}/>
  for board in -30..=30 {
    x = F64(board) * 0.5
    ends = [vec3(x, 0.0, @level), vec3(x, space.wall_y(setup), @level)]
    <path class="seam" d={drawing.line(ends.map(point => camera.seen(point)))}/>
  }
}

// How bright to draw a lamp, from 0 to 1. An eye adapts, so this grows more slowly than the lux.
fn strength(plan: Plan, throw: Throw) -> F64 {
  candela = plan.beam().peak * F64(plan.setup.company.lumens)
  lux = candela / (throw.lamp.aim - throw.lamp.at).length_squared()
  lux / (lux + 90.0)
}

// A shadow takes away only its own lamp's light, so each lamp is a layer that adds to the rest.
view Glow(plan: Plan, throw: Throw, camera: Camera) {
  live core = Cone(throw.lamp, plan.beam().half_angle * 0.6).pools(plan.setup)

  <g class="glow" data-lamp={throw.number} opacity={strength(plan, throw)}>
    <g filter="url(#soften)">
      <path class="pool on-wall" d={camera.shape(throw.pools.wall)}/>
      <path class="core" d={camera.shape(@core.wall) + camera.shape(@core.stage_floor)}/>
    </g>
    <path class="wash" d={camera.shape(throw.pools.wall)}/>
    <path class="pool on-floor" d={camera.shape(throw.pools.stage_floor)}/>
    <path class="shadow on-wall" d={camera.shape(throw.shadow.on_wall)}/>
    <path class="shadow on-floor" d={camera.shape(throw.shadow.on_floor)}/>
  </g>
}

view FaceLine(plan: Plan, scene: Scene, camera: Camera) {
  live start = camera.seen(space.face_at(plan.setup, -space.half_width(plan.setup)))
  live band = max(10.0, 0.3 * camera.scale)

  for throw in scene.throws {
    <path class="patch" d={camera.shape(throw.pools.upright)}/>
  }
  <path class="face-line" d="M{@start.x} {@start.y}H{drawing.width - @start.x}"/>
  for stretch in plan.dark key stretch.from {
    <rect
      class="gap"
      x={@start.x + space.meters(stretch.from) * camera.scale}
      y={@start.y - @band / 2.0}
      width={space.meters(stretch.length()) * camera.scale}
      height={@band}
    />
  }
}
