// The changes that are offered for a stage that stays dark, each with its Undo.
import widgets/toasts
import ../rules/remedy { Remedy, remedies }
import ../rules/setup { Setup }
import ../state
import ../words

pub view Remedies(setup: Setup) {
  live found = remedies(setup)

  if not @found.is_empty() {
    <div class="remedies" role="group" aria-labelledby="remedies">
      <span id="remedies">"Or cover it with"</span>
      for remedy in @found {
        <button class="small" on.click={apply(remedy)}>{words.offer(remedy)}</button>
      }
    </div>
  }
}

action apply(remedy: Remedy) {
  overlap if running

  hall = state.tour.venue().name
  undo = state.set_with_undo(remedy.setting(), remedy.amount)
  if not await toasts.show_with_button(words.offer_taken(remedy, hall), "Undo") { return }
  if not state.undo(undo) {
    toasts.show("{hall} has been removed, so nothing was undone.", kind: :warning)
  }
}
