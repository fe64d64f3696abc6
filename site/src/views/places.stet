// The form's list of the places where this hall has room for a stand.
import icons { Icon }
import ../rules/places { Refusal }
import ../rules/setup { Place, leftmost_place, most_places, rightmost_place }
import ../rules/space
import ../state
import ../words
import ./refusals

pub view PlaceList(listed: List<Place>) {
  var typed = ""
  var complaint: Text? = none

  task forget_complaint {
    restart on listed

    @complaint = none
  }

  fn add() {
    state.add_place(places.read(@typed)) catch refusal {
      @complaint = explain(refusal, @typed)
      refusals.watch("new-place", "#refused-place", notice(@typed, "New place", none))
      return
    }

    refusals.forget("new-place")
    @typed = ""
  }

  // Leaving this field doesn't add its place.
  fn leave_new_place() {
    if @typed.is_blank() { return }
    refusals.watch("new-place", "#new-place.filled", notice(@typed, "New place", none))
  }

  fn change(number: Int, place: Place, text: Str) {
    @complaint = none
    refusals.forget("place-{number}")
    state.change_place(place, places.read(text)) catch refusal {
      @complaint = explain(refusal, text)
      kept = if listed.has(place) { some(words.tape(place)) } else { none }
      refusals.watch("place-{number}", "#refused-place", notice(text, "Place {number}", kept))
    }
  }

  fn remove(number: Int, place: Place) {
    refusals.forget("place-{number}")
    state.remove_place(place)
    Window.focus("add-place")
  }

  <p>
    if listed.is_empty() { "With none, the stands may go anywhere. " }
    "Measure from the stage’s left end. Minus is left of it."
  </p>
  for index, place in listed key index {
    <Row
      number={index + 1}
      place={place}
      on.enter={change(index + 1, value.place, value.text)}
      on.remove={remove(index + 1, place)}
    />
  }
  <form class="place" on.submit={add()}>
    <label for="new-place">"New place"</label>
    <input
      id="new-place"
      autocomplete="off"
      maxlength="12"
      class.filled={not @typed.is_blank()}
      value={edit @typed}
      on.input={refusals.forget("new-place")}
      on.change={leave_new_place()}
    />
    <span class="unit">"m"</span>
    <button id="add-place" class="icon" aria-label="Add place"><Icon name={icons.plus}/></button>
  </form>
  if @complaint is some(text) { <p id="refused-place" role="alert">{text}</p> }
}

// What's being typed over a place. Another tab may move a different one into its row meanwhile.
data Draft { place: Place, text: Text }

// The field doesn't ask for a phone's decimal keypad, since that may have no minus.
view Row(number: Int, place: Place, on.enter: Draft, on.remove) {
  var draft: Draft? = none

  <div class="place">
    <label for="place-{number}">"Place {number}"</label>
    <input
      id="place-{number}"
      autocomplete="off"
      maxlength="12"
      value={@draft?.text else words.decimal(space.meters(place))}
      on.input={@draft = Draft { place: @draft?.place else place, text: value }}
      on.change={if @draft.take() is some(entered) { on.enter(entered) }}
      on.blur={@draft = none}
    />
    <span class="unit">"m"</span>
    <button class="ghost icon" aria-label="Remove place {number}" on.click={on.remove()}>
      <Icon name={icons.x}/>
    </button>
  </div>
}

fn notice(typed: Str, label: Str, kept: Str?) -> Text {
  refusals.notice(typed, "{label} in {state.tour.venue().name}", kept)
}

fn explain(refusal: Refusal, typed: Str) -> Text {
  range = "from {words.tape(leftmost_place)} to {words.tape(rightmost_place)}"
  why = match refusal {
    :not_a_number => "Enter a number of meters, {range}."
    :out_of_range => "Places run {range}."
    :repeat => "That place is already listed."
    :too_many => "A hall can have only {most_places} places."
    :gone => "That place was changed or removed in another tab."
  }

  if typed.is_blank() { why } else { "“{typed.trim()}” wasn’t used. {why}" }
}
