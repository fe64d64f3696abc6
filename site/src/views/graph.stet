// The brightness on the faces, from one end of the actors' line to the other.
import vectors { vec2 }
import ../rules/plan { Plan }
import ../rules/search
import ../rules/space
import ../state
import ../words
import ./drawing { Dot }
import ./figure { Figure, Scrubbed }

const height = 250.0
const left = 55.0
const right = 545.0
const top = 26.0
const bottom = 220.0

// The graph's axes run from 0 to these.
data Axes { meters: F64, lux: F64, lux_step: F64 }

fn Axes.of(plan: Plan) -> Axes {
  highest = max(plan.lux_range().1, F64(plan.setup.company.lux_needed)) * 1.05
  lux_step = drawing.round_step(highest, 6)
  Axes {
    meters: space.meters(plan.setup.hall.stage_width),
    lux: (highest / lux_step).ceil() * lux_step,
    lux_step,
  }
}

fn Axes.x(self, meters: F64) -> F64 { left + (right - left) * meters / @meters }
fn Axes.y(self, lux: F64) -> F64 { bottom - (bottom - top) * lux / @lux }

// A curve needs no more than about one dot for each unit of the picture.
fn Axes.curve(self, plan: Plan, lux_at: fn(Int) -> F64) -> List<Dot> {
  last = plan.readings.size - 1
  steps = min(last, 400)
  List.filled_by(steps + 1, step => {
    spot = step * last / steps
    vec2(@x((F64(spot) + 0.5) / 100.0), @y(lux_at(spot)))
  })
}

pub view Graph(plan: Plan, actor_spot: Int) {
  live axes = Axes.of(plan)
  live range = "{words.lux(plan.lux_range().0)} to {words.lux(plan.lux_range().1)}"
  live actor = vec2(@axes.x(space.meters(actor_spot)), @axes.y(plan.readings[actor_spot].lux))

  <Figure id="graph" title="Brightness on the faces" note={@range}>
    <Scrubbed
      label="A graph of brightness along the actors’ line, from {@range}"
      height={height}
      on.scrub={state.move_actor_to(((value - left) / (right - left) - 0.5) * @axes.meters)}
    >
      <Grid axes={@axes}/>
      <Curves plan={plan} axes={@axes}/>
      <path class="face-line" d="M{@actor.x} {bottom}V{@actor.y}"/>
      <circle class="face-dot" cx={@actor.x} cy={@actor.y} r="5"/>
    </Scrubbed>
    <footer>
      <label class="actor">
        <span>{words.actor_light(plan, actor_spot)}</span>
        <input
          type="range"
          aria-label="Where the actor stands"
          aria-valuetext={words.actor_light(plan, actor_spot)}
          min="0"
          max={plan.readings.size - 1}
          value={actor_spot}
          on.input={state.move_actor(value)}
        />
      </label>
      if not plan.is_covered() {
        <ul class="gaps" aria-label="Dark stretches">
          for stretch in plan.dark key stretch.from {
            <li>{words.dark_stretch(plan, stretch)}</li>
          }
        </ul>
      }
    </footer>
  </Figure>
}

view Grid(axes: Axes) {
  <text x={left - 8.0} y="14" text-anchor="end">"lux"</text>
  for index, lux in drawing.ticks(axes.lux, axes.lux_step) key index {
    <path class="grid" d="M{left} {axes.y(lux)}H{right}"/>
    <text class="lux" x={left - 8.0} y={axes.y(lux) + 4.0} text-anchor="end">{lux_label(lux)}</text>
  }
  for index, meters in drawing.ticks(axes.meters, drawing.round_step(axes.meters, 8)) key index {
    <path class="grid" d="M{axes.x(meters)} {bottom}v5"/>
    <text class="meters" x={axes.x(meters)} y={bottom + 21.0} text-anchor="middle">
      "{meters.round_to(1)} m"
    </text>
  }
}

fn lux_label(lux: F64) -> Text {
  if lux >= 1e6 { "{lux / 1e6}M" } else if lux >= 1000.0 { "{lux / 1000.0}k" } else { "{lux}" }
}

view Curves(plan: Plan, axes: Axes) {
  live beam = plan.beam()
  live total = axes.curve(plan, spot => plan.readings[spot].lux)
  live needed_y = axes.y(F64(plan.setup.company.lux_needed))

  <path class="area" d={drawing.shape(@total + [vec2(right, bottom), vec2(left, bottom)])}/>
  for stretch in plan.dark key stretch.from {
    from = axes.x(space.meters(stretch.from))
    to = axes.x(space.meters(stretch.to))
    <rect class="gap" x={from} y={top} width={to - from} height={bottom - top}/>
  }
  for index, lamp in plan.lamps key index {
    alone = axes.curve(plan, spot => search.reading_at(plan.setup, @beam, [lamp], spot).lux)
    <path class="single" d={drawing.line(alone)}/>
  }
  <path class="total" d={drawing.line(@total)}/>
  <path class="needed" d="M{left} {@needed_y}H{right}"/>
  <text class="bright" x={right + 5.0} y={@needed_y + 4.0}>"need"</text>
}
