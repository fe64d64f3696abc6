// The hall from the side, with the stands on the left.
import vectors { vec2 }
import ../rules/outline
import ../rules/scene { Scene, Throw }
import ../rules/setup { Setup }
import ../rules/space { Point }
import ../state
import ../words
import ./drawing { Dot, Frame }
import ./figure { Figure, Key, Lantern, Span }
import ./handle { Handle }

const height = 320.0

fn frame_for(setup: Setup) -> Frame {
  lamp = space.stand_top(setup, 0.0)
  length = space.wall_y(setup) - lamp.y
  top = max(lamp.z, space.face_level(setup) + 0.7)
  low = vec2(lamp.y - length * 0.15, -top * 0.17)
  frame = Frame.around(low, vec2(space.wall_y(setup) + length * 0.15, top * 1.15), height)

  // The floor stays at one level, with room for the distances under it.
  Frame { ..frame, origin: vec2(frame.origin.x, height - 40.0) }
}

fn seen(frame: Frame, point: Point) -> Dot { frame.dot(point.y, point.z) }

// A level or an upright shape is just a line from the side.
fn edge(frame: Frame, points: [Point]) -> Text {
  (near, far) = outline.extent(points, point => point.y) else return ""
  (low, high) = outline.extent(points, point => point.z) else return ""
  drawing.line([frame.dot(near, low), frame.dot(far, high)])
}

fn slope(throw: Throw) -> F64 { (-throw.lamp.axis.z).atan2(throw.lamp.axis.y).to_degrees() }

pub view Side(setup: Setup, scene: Scene) {
  // The picture keeps its frame during a drag, or it would slide about under the pointer.
  var held_frame: Frame? = none
  live frame = @held_frame else frame_for(setup)

  <Figure id="side" title="From the side" note={words.shadow(setup, scene)}>
    <Handle
      at={seen(@frame, space.stand_top(setup, 0.0))}
      height={height}
      label="Move the lamps"
      on.grab={@held_frame = @frame}
      on.move={state.move_lamps_to(-@frame.meters(value).x, @frame.meters(value).y)}
      on.release={@held_frame = none}
      on.nudge={state.move_lamps_by(-value.0, value.1)}
    >
      <Picture setup={setup} scene={scene} frame={@frame}/>
    </Handle>
    <footer class="legend">
      <Key kind="pool" label="Light"/>
      <Key kind="face" label="Face height"/>
      <Key kind="shadow" label="Shadow"/>
      <Key kind="handle" label="Drag the lamp"/>
    </footer>
  </Figure>
}

view Picture(setup: Setup, scene: Scene, frame: Frame) {
  <svg
    class="picture"
    viewBox="0 0 {drawing.width} {height}"
    role="img"
    aria-label="The hall from the side, with the cones of light and the actor’s shadow"
  >
    <Room setup={setup} frame={frame}/>
    for throw in scene.throws {
      // Seen from here the cones overlap, so together they're kept to one brightness.
      <path
        class="cone"
        style.fill-opacity={0.3 / F64(scene.throws.size)}
        d={drawing.cone(throw, point => seen(frame, point))}
      />
    }
    for throw in scene.throws { <Landing throw={throw} frame={frame}/> }
    if scene.key_light() is some(throw) { <KeyLight throw={throw} frame={frame}/> }
    <Actor setup={setup} frame={frame}/>
    <Stand setup={setup} frame={frame}/>
    for throw in scene.throws {
      <Lantern at={seen(frame, throw.lamp.at)} degrees={slope(throw)}/>
    }
  </svg>
}

view Room(setup: Setup, frame: Frame) {
  live edge_top = frame.dot(0.0, space.stage_level(setup))
  live corner = frame.dot(space.wall_y(setup), 0.0)
  live marks = [space.stand_top(setup, 0.0).y, 0.0, space.actors_y(setup), space.wall_y(setup)]

  <rect class="hall" width={drawing.width} height={@corner.y}/>
  <rect
    class="stage"
    x={@edge_top.x}
    y={@edge_top.y}
    width={@corner.x - @edge_top.x}
    height={@corner.y - @edge_top.y}
  />
  <rect class="wall" x={@corner.x} width="7" height={@corner.y}/>
  <path class="floor" d="M0 {@corner.y}H{@edge_top.x}V{@edge_top.y}H{@corner.x}"/>
  for index in 1..@marks.size {
    (from, to) = (@marks[index - 1], @marks[index])
    has_room = (to - from) * frame.scale >= 45.0
    <Span
      from={frame.dot(from, 0.0).x}
      to={frame.dot(to, 0.0).x}
      y={@corner.y + 12.0}
      label={if has_room { words.length(to - from) } else { "" }}
    />
  }
}

view Landing(throw: Throw, frame: Frame) {
  <g data-lamp={throw.number}>
    if throw.pools.meets_floor() {
      <path
        class="lit oval"
        d={edge(frame, throw.pools.hall_floor) + edge(frame, throw.pools.stage_floor)}
      />
    }
    <path class="lit on-wall" d={edge(frame, throw.pools.wall)}/>
  </g>
}

// The aim and the shadow of the lamp that points most nearly at the actor.
view KeyLight(throw: Throw, frame: Frame) {
  live shadow = throw.shadow
  live behind = (@shadow.lit + @shadow.on_floor + @shadow.on_wall).map(point => seen(frame, point))
  live lamp = seen(frame, throw.lamp.at)
  live aim = seen(frame, throw.lamp.aim)
  live label = @lamp.mix(@aim, 0.5)

  <path class="shadow" d={drawing.shape(outline.hull(@behind))}/>
  <path class="shaded on-floor" d={edge(frame, @shadow.on_floor)}/>
  <path class="shaded on-wall" d={edge(frame, @shadow.on_wall)}/>
  <path class="axis" d={drawing.line([@lamp, @aim])}/>
  <text class="bright tilt" x={@label.x} y={@label.y - 10.0} text-anchor="middle">
    {words.tilt(throw.lamp.tilt())}
  </text>
}

// The actor is drawn in units of the face's height, looking toward the lamps.
view Actor(setup: Setup, frame: Frame) {
  live feet = frame.dot(space.actors_y(setup), space.stage_level(setup))
  live face = seen(frame, space.face_at(setup, 0.0))
  live wall_x = frame.dot(space.wall_y(setup), 0.0).x

  <path class="face-line" d="M{frame.dot(0.0, 0.0).x} {@face.y}H{@wall_x}"/>
  <text class="face-height" x={@wall_x + 12.0} y={@face.y} dy="0.35em">
    {words.tape(setup.company.face_height)}
  </text>
  <g class="actor" transform="translate({@feet.x} {@feet.y}) scale({@feet.y - @face.y})">
    <path d="M-.025 -.93q-.055 .1 -.04 .22l.008 .2 .02 .24 .012 .225 -.075 .03v.015h.135l.012 -.27 .026 -.27 -.015 -.13q.04 -.17 -.03 -.26z"/>
    <ellipse class="head" cy="-1" rx="0.068" ry="0.08"/>
  </g>
}

view Stand(setup: Setup, frame: Frame) {
  live top = seen(frame, space.stand_top(setup, 0.0))
  live floor = frame.dot(0.0, 0.0).y
  live legs = min(0.6 * frame.scale, (@floor - @top.y) * 0.6)

  <path
    class="stand"
    d="M{@top.x} {@top.y}V{@floor - @legs}l{@legs * -0.6} {@legs}M{@top.x} {@floor - @legs}l{@legs * 0.6} {@legs}"
  />
  <text
    class="stand-height"
    x={@top.x - if @floor - @top.y < 70.0 { 28.0 } else { 8.0 }}
    y={(@top.y + @floor) / 2.0}
    text-anchor="end"
  >
    {words.tape(setup.hall.stand_height)}
  </text>
}
