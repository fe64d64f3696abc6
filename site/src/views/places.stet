// The form's list of the places where this hall has room for a stand.
import icons { Icon }
import ../rules/setup { Place }
import ./number_input { Draft, NumberInput, Subject }

pub view PlaceList(listed: List<Place>) {
  var draft: Draft? = none
  var complaint: Text? = none

  // It may have been for a repeat or a seventh place, and so be untrue of the new list.
  task forget_complaint {
    restart on listed

    @complaint = none
  }

  fn add() {
    (@draft, @complaint) = number_input.add_place(@draft?.text else "")
  }

  subject = Subject.new_place

  <p>
    if listed.is_empty() { "With none, the stands may go anywhere. " }
    "Measure from the stage’s left end. Minus is left of it."
  </p>
  for index, place in listed key index {
    <Row number={index + 1} place={place} complaint={edit @complaint}/>
  }
  <form class="place" on.submit={add()}>
    <label for={subject.id()}>{subject.label()}</label>
    <NumberInput
      id={subject.id()}
      subject={subject}
      draft={edit @draft}
      complaint={edit @complaint}
    />
    <span class="unit">"m"</span>
    <button id="add-place" class="icon" aria-label="Add place"><Icon name={icons.plus}/></button>
  </form>
  if @complaint is some(text) {
    <p id={subject.complaint_id()} role="alert">{text}</p>
  }
}

view Row(number: Int, place: Place, edit complaint: Text?) {
  var draft: Draft? = none
  live subject = Subject.listed(number, place)

  fn remove() {
    number_input.remove_place(number, place)
    Window.focus("add-place")
  }

  <div class="place">
    <label for={@subject.id()}>{@subject.label()}</label>
    <NumberInput
      id={@subject.id()}
      subject={@subject}
      draft={edit @draft}
      complaint={edit @complaint}
    />
    <span class="unit">"m"</span>
    <button class="ghost icon" aria-label="Remove place {number}" on.click={remove()}>
      <Icon name={icons.x}/>
    </button>
  </div>
}
