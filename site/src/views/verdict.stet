// The answer in words, and the figures to rig by.
import ../rules/plan { Plan, Shortage }
import ../state
import ../words
import ./remedies { Remedies }

pub view Verdict(plan: Plan) {
  <section class="verdict" class.short={not plan.is_covered()} aria-label="The plan">
    <div class="answer">
      <div role="status">
        <h2>{words.headline(plan)}</h2>
        <p>{words.reason(plan)}</p>
      </div>
      if not plan.is_covered() and not plan.lamps.is_empty() {
        <div class="ways-out"><ShortageChoice/><Remedies setup={plan.setup}/></div>
      }
    </div>
    <dl>
      <Stat name="Patch at face height" amount={words.patch(plan)} note={words.patch_note}/>
      <Stat name="Spacing" amount={words.spacing(plan)} note={words.spacing_note(plan)}/>
      <Stat name="Aim" amount={words.aim(plan)} note={words.aim_note(plan)}/>
      <Stat name="Load" amount={words.load(plan)} note={words.load_note(plan)}/>
    </dl>
  </section>
}

view ShortageChoice() {
  <div class="segmented" role="group" aria-label="With too few lamps">
    for choice in Shortage.all {
      <button aria-pressed={state.shortage == choice} on.click={state.set_shortage(choice)}>
        match choice {
          :spread => "Spread evenly"
          :huddle => "Light the middle"
        }
      </button>
    }
  </div>
}

view Stat(name: Str, amount: Str, note: Str) {
  <div><dt>{name}</dt><dd class="amount">{amount}</dd><dd class="note">{note}</dd></div>
}
