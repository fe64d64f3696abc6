// The hall from above, with the audience at the bottom.
import vectors { vec2 }
import ../rules/outline
import ../rules/plan { Plan }
import ../rules/scene { Scene, Throw }
import ../rules/setup { Setup }
import ../rules/space { Point }
import ../state
import ../words
import ./drawing { Dot, Frame }
import ./figure { Figure, Key, Lantern, Scrubbed, Span }

const height = 400.0

// It leaves room above for the wall, below for the stands and their spacing, and to the sides for
// every place.
fn frame_for(setup: Setup) -> Frame {
  (near, far) = (space.stand_top(setup, 0.0).y, space.wall_y(setup))
  left = space.tape_x(setup, min(setup.hall.places.min() else 0, 0))
  right = max(space.tape_x(setup, setup.hall.places.max() else 0), space.half_width(setup))
  side = (right - left) * 0.1
  Frame.around(
    vec2(left - side, near - (far - near) * 0.2),
    vec2(right + side, far + (far - near) * 0.07),
    height,
  )
}

fn seen(frame: Frame, point: Point) -> Dot { frame.dot(point.x, point.y) }

fn shape(frame: Frame, points: [Point]) -> Text {
  drawing.shape(points.map(point => seen(frame, point)))
}

// A shape on the back wall is just a line from above.
fn along_wall(frame: Frame, points: [Point]) -> Text {
  (left, right) = outline.extent(points, point => point.x) else return ""
  drawing.line([left, right].map(x => frame.dot(x, points[0].y) - vec2(0.0, 3.0)))
}

pub view Overhead(plan: Plan, scene: Scene) {
  live frame = frame_for(plan.setup)
  live face = seen(@frame, scene.face)
  live unused = plan.setup.hall.places.filter(place => not plan.has_stand_at(place)).sorted()

  <Figure id="overhead" title="From above" note={words.ovals(scene)}>
    <Scrubbed
      label="The stage from above, with each lamp’s cone and the light that it puts on the floor"
      height={height}
      on.scrub={state.move_actor_to(@frame.meters(vec2(value, 0.0)).x)}
    >
      <Room setup={plan.setup} frame={@frame}/>
      for throw in scene.throws { <Light throw={throw} frame={@frame}/> }
      for throw in scene.throws { <Marks throw={throw} frame={@frame}/> }
      <ActorsLine plan={plan} frame={@frame}/>
      <Places plan={plan} frame={@frame}/>
      <Stands plan={plan} frame={@frame}/>
      <ellipse
        class="shoulders"
        cx={@face.x}
        cy={@face.y}
        rx={max(7.0, 0.25 * @frame.scale)}
        ry={max(3.5, 0.12 * @frame.scale)}
      />
      <circle class="head" cx={@face.x} cy={@face.y} r={max(3.5, 0.1 * @frame.scale)}/>
    </Scrubbed>
    <footer class="legend">
      <Key kind="pool" label="Oval on the floor"/>
      <Key kind="patch" label="Patch at face height"/>
      <Key kind="shadow" label="Shadow"/>
      <Key kind="gap" label="Dark"/>
      if @unused.size < plan.setup.hall.places.size {
        <Key kind="place" label="Place with a stand"/>
      }
      if not @unused.is_empty() {
        <Key kind="unused" label="Unused: {@unused.map(place => words.tape(place)).join(", ")}"/>
      }
    </footer>
  </Figure>
}

view Room(setup: Setup, frame: Frame) {
  live back = frame.dot(-space.half_width(setup), space.wall_y(setup))
  live front = frame.dot(space.half_width(setup), 0.0)

  <rect class="hall" width={drawing.width} height={height}/>
  <rect class="wings" y={@back.y} width={drawing.width} height={@front.y - @back.y}/>
  <rect
    class="stage"
    x={@back.x}
    y={@back.y}
    width={@front.x - @back.x}
    height={@front.y - @back.y}
  />
  <rect class="wall" y={@back.y - 6.0} width={drawing.width} height="6"/>
  <text x="8" y={@back.y - 11.0}>"Back wall"</text>
  <text x="8" y={@front.y} dy="1.2em">"Front edge"</text>
}

view Light(throw: Throw, frame: Frame) {
  <g class="light" data-lamp={throw.number}>
    <path class="cone" d={drawing.cone(throw, point => seen(frame, point))}/>
    if throw.pools.meets_floor() {
      <path
        class="oval"
        d={shape(frame, throw.pools.hall_floor) + shape(frame, throw.pools.stage_floor)}
      />
    }
    <path class="lit" d={along_wall(frame, throw.pools.wall)}/>
  </g>
}

// These go over every lamp's light, so that a neighbor's doesn't wash them out.
view Marks(throw: Throw, frame: Frame) {
  live lamp = seen(frame, throw.lamp.at)
  live aim = seen(frame, throw.lamp.aim)

  <g data-lamp={throw.number}>
    <path class="shadow" d={shape(frame, throw.shadow.on_floor)}/>
    <path class="shaded" d={along_wall(frame, throw.shadow.on_wall)}/>
    <path class="patch" d={shape(frame, throw.pools.face_level)}/>
    <path class="axis" d={drawing.line([@lamp, @aim])}/>
  </g>
}

view ActorsLine(plan: Plan, frame: Frame) {
  live start = frame.dot(-space.half_width(plan.setup), space.actors_y(plan.setup))
  live end = frame.dot(space.half_width(plan.setup), 0.0)

  <path class="actors-line" d="M{@start.x} {@start.y}H{@end.x}"/>
  for stretch in plan.dark key stretch.from {
    <rect
      class="gap"
      x={@start.x + space.meters(stretch.from) * frame.scale}
      y={@start.y - 8.0}
      width={space.meters(stretch.length()) * frame.scale}
      height="16"
    />
  }
  for index, lamp in plan.lamps key index {
    <circle class="aim" cx={seen(frame, lamp.aim).x} cy={@start.y} r="3"/>
  }
}

view Places(plan: Plan, frame: Frame) {
  for place in plan.setup.hall.places {
    at = seen(frame, space.stand_top(plan.setup, space.tape_x(plan.setup, place)))
    <circle class="place" class.unused={not plan.has_stand_at(place)} cx={at.x} cy={at.y} r="9"/>
  }
}

view Stands(plan: Plan, frame: Frame) {
  live xs = plan.stand_xs()
  live row = frame.dot(0.0, space.stand_top(plan.setup, 0.0).y).y

  for index, lamp in plan.lamps key index {
    <Lantern at={seen(frame, lamp.at)} degrees={lamp.pan().to_degrees() - 90.0}/>
  }
  for stand, x in @xs key stand {
    <text class="bright tag" x={frame.dot(x, 0.0).x} y={@row - 10.0} text-anchor="middle">
      {words.lamp_numbers(plan, stand)}
    </text>
  }
  if plan.has_solo and plan.lamps.last() is some(lamp) {
    // This goes over its stand's numbers, since beside them it could run into the next stand's.
    <text
      class="bright solo-tag"
      x={seen(frame, lamp.at).x}
      y={@row - 10.0}
      dy="-1.1em"
      text-anchor="middle"
    >
      "Solo +"
    </text>
  }
  for index in 1..@xs.size {
    (left, right) = (@xs[index - 1], @xs[index])

    // A label that's wider than its gap would run into the next.
    has_room = (right - left) * frame.scale >= 62.0
    <Span
      from={frame.dot(left, 0.0).x}
      to={frame.dot(right, 0.0).x}
      y={@row + 27.0}
      label={if has_room { words.length(right - left) } else { "" }}
    />
  }
}
