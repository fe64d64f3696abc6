// The brightness on the faces, from one end of the actors' line to the other.
import vectors { vec2 }
import ../rules/plan { Plan }
import ../rules/space
import ../state
import ../words
import ./drawing { Dot }
import ./figure { Figure, Key, Scrubbed }
import ./slider { Slider }

const height = 250.0
const left = 55.0
const right = 545.0
const top = 26.0
const bottom = 220.0

// The graph's axes run from 0 to these.
data Axes { meters: F64, lux: F64, lux_step: F64 }

fn Axes.of(plan: Plan) -> Axes {
  var highest = F64(plan.setup.company.lux_needed)
  for reading in plan.readings { highest = max(highest, reading.lux + reading.spill) }
  highest *= 1.05
  lux_step = drawing.round_step(highest, 6)
  Axes {
    meters: space.meters(plan.setup.hall.stage_width),
    lux: (highest / lux_step).ceil() * lux_step,
    lux_step,
  }
}

fn Axes.x(self, meters: F64) -> F64 { left + (right - left) * meters / @meters }
fn Axes.y(self, lux: F64) -> F64 { bottom - (bottom - top) * lux / @lux }

// A wide stage has more spots than the picture has units. Each dot then stands for a few of them,
// and takes the dimmest, so that no gap is skipped.
fn Axes.curve(self, plan: Plan, lux_at: fn(Int) -> F64) -> List<Dot> {
  spots = plan.readings.size
  dots = min(spots, 500)
  List.filled_by(dots, dot => {
    (from, to) = (dot * spots / dots, (dot + 1) * spots / dots)
    var dimmest = F64.infinity()
    for spot in from..to { dimmest = min(dimmest, lux_at(spot)) }
    vec2(@x(F64(from + to) / 200.0), @y(dimmest))
  })
}

pub view Graph(plan: Plan, actor_spot: Int) {
  live axes = Axes.of(plan)
  live range = "{words.lux(plan.lux_range().0)} to {words.lux(plan.lux_range().1)}"
  live actor = vec2(@axes.x(space.meters(actor_spot)), @axes.y(plan.readings[actor_spot].lux))

  <Figure id="graph" title="Brightness on the faces" note={@range}>
    <Scrubbed
      label="A graph of brightness along the actors’ line, from {@range}"
      height={height}
      on.scrub={state.move_actor_to(((value - left) / (right - left) - 0.5) * @axes.meters)}
    >
      <Grid axes={@axes}/>
      <Curves plan={plan} axes={@axes}/>
      <path class="face-line" d="M{@actor.x} {bottom}V{@actor.y}"/>
      <circle class="face-dot" cx={@actor.x} cy={@actor.y} r="5"/>
    </Scrubbed>
    <footer>
      <div class="legend">
        <Key kind="line" label="From the beams"/>
        <Key kind="spill" label="With spill, not counted"/>
        <Key kind="needed" label="Needed, {plan.setup.company.lux_needed} lux"/>
      </div>
      <label class="actor">
        <span>{words.actor_light(plan, actor_spot)}</span>
        <Slider
          class="slider"
          aria-label="Where the actor stands"
          aria-valuetext={words.actor_light(plan, actor_spot)}
          min="0"
          max={plan.readings.size - 1}
          amount={actor_spot}
          on.slide={state.move_actor(value)}
        />
      </label>
      if not plan.is_covered() {
        <ul class="gaps" aria-label="Dark stretches">
          for stretch in plan.dark key stretch.from {
            <li>{words.dark_stretch(plan, stretch)}</li>
          }
        </ul>
      }
    </footer>
  </Figure>
}

view Grid(axes: Axes) {
  <text x={left - 8.0} y="14" text-anchor="end">"lux"</text>
  for index, lux in drawing.ticks(axes.lux, axes.lux_step) key index {
    <path class="grid" d="M{left} {axes.y(lux)}H{right}"/>
    <text class="lux" x={left - 8.0} y={axes.y(lux) + 4.0} text-anchor="end">{lux_label(lux)}</text>
  }
  for index, meters in drawing.ticks(axes.meters, drawing.round_step(axes.meters, 8)) key index {
    <path class="grid" d="M{axes.x(meters)} {bottom}v5"/>
    <text class="meters" x={axes.x(meters)} y={bottom + 21.0} text-anchor="middle">
      "{meters.round_to(1)} m"
    </text>
  }
}

fn lux_label(lux: F64) -> Text {
  if lux >= 1e6 { "{lux / 1e6}M" } else if lux >= 1000.0 { "{lux / 1000.0}k" } else { "{lux}" }
}

view Curves(plan: Plan, axes: Axes) {
  live total = axes.curve(plan, spot => plan.readings[spot].lux)
  live with_spill = axes.curve(plan, spot => plan.readings[spot].lux + plan.readings[spot].spill)
  live needed_y = axes.y(F64(plan.setup.company.lux_needed))

  <path class="area" d={drawing.shape(@total + [vec2(right, bottom), vec2(left, bottom)])}/>
  for stretch in plan.dark key stretch.from {
    from = axes.x(space.meters(stretch.from))
    to = axes.x(space.meters(stretch.to))
    <rect class="gap" x={from} y={top} width={to - from} height={bottom - top}/>
  }
  <path class="spill" d={drawing.line(@with_spill)}/>
  <path class="total" d={drawing.line(@total)}/>
  <path class="needed" d="M{left} {@needed_y}H{right}"/>
}
