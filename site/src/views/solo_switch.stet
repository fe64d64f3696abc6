// The switch for a hall's solo lamp, and the line that says why none goes up.
import ../state
import ../words

pub view SoloSwitch() {
  <div class="solo">
    <label>
      "Solo lamp"
      <input
        type="checkbox"
        role="switch"
        aria-describedby="why-no-solo"
        checked={state.wants_solo}
        on.change={state.set_solo(checked)}
      />
    </label>
    <p id="why-no-solo" aria-live="polite">
      if state.wants_solo and not state.plan.has_solo { {words.why_no_solo(state.plan)} }
    </p>
  </div>
}
