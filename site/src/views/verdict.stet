// The answer in words, and the figures to rig by.
import ../rules/light
import ../rules/plan { Plan, Shortage }
import ../rules/space
import ../state
import ../words
import ./remedies { Remedies }

pub view Verdict(plan: Plan) {
  <section class="verdict" class.short={not plan.is_covered()} aria-label="The plan">
    <div class="answer">
      <div role="status">
        <h2>{words.headline(plan)}</h2>
        <p>{words.reason(plan)}</p>
      </div>
      if not plan.is_covered() and not plan.lamps.is_empty() {
        <div class="ways-out"><ShortageChoice/><Remedies setup={plan.setup}/></div>
      }
    </div>
    <dl>
      <Stat
        name="Patch at face height"
        amount={patch(plan)}
        note="across, from one lamp straight on"
      />
      <Stat name="Spacing" amount={spacing(plan)} note={stands(plan)}/>
      <Stat name="Aim" amount={tilt(plan)} note={pan(plan)}/>
      <Stat
        name="Load"
        amount="{plan.watts().with_commas()} W"
        note="of {plan.setup.circuit_watts().with_commas()} W that the circuit carries"
      />
    </dl>
  </section>
}

view ShortageChoice() {
  <div class="segmented" role="group" aria-label="With too few lamps">
    for choice in Shortage.all {
      <button aria-pressed={state.shortage == choice} on.click={state.set_shortage(choice)}>
        match choice {
          :spread => "Spread evenly"
          :huddle => "Light the middle"
        }
      </button>
    }
  </div>
}

view Stat(name: Str, amount: Str, note: Str) {
  <div><dt>{name}</dt><dd class="amount">{amount}</dd><dd class="note">{note}</dd></div>
}

fn patch(plan: Plan) -> Text {
  if light.are_faces_hidden(plan.setup) { return "None" }
  words.length(light.patch_width(plan.setup, plan.beam()))
}

fn spacing(plan: Plan) -> Text {
  places = plan.stands()
  if places.is_empty() { return "None" }
  if places is [only] {
    // A stage's center may fall between two centimeters.
    off_center = 2 * space.on_tape(plan.setup, only) - plan.setup.hall.stage_width
    return if off_center.abs() <= 1 { "Centered" } else { "At {words.place(plan.setup, only)}" }
  }

  var least = F64.infinity(), most = 0.0
  for index in 1..places.size {
    gap = places[index] - places[index - 1]
    (least, most) = (min(least, gap), max(most, gap))
  }

  words.between(least, most)
}

fn stands(plan: Plan) -> Text {
  "{words.lamps(plan.lamps.size)} on {words.stands(plan.stands().size)}"
}

// A lamp that's turned to the side has further to throw, and so tilts less than the steepest.
fn tilt(plan: Plan) -> Text {
  steepest = plan.lamps.max_by(lamp => lamp.tilt().abs().ordered_bits()) else return "None"
  angle = words.tilt(steepest.tilt())
  if plan.lamps.all(lamp => words.tilt(lamp.tilt()) == angle) { angle } else { "≤ {angle}" }
}

fn pan(plan: Plan) -> Text {
  if plan.lamps.is_empty() { return "no lamp to aim" }
  is_shared = plan.stands().size < plan.covering_lamps().size
  if is_shared and not plan.setup.has_places() { return "fanned out, at the faces" }
  if plan.lamps.all(lamp => words.pan(lamp.pan()) == words.pan(0.0)) {
    "straight ahead, at the faces"
  } else {
    "turned as on the sheet, at the faces"
  }
}
