// Where a number is typed, and then used or refused. The form has three kinds of field, and each
// way in which they differ is here, with its reason.
import ../rules/places
import ../rules/setting { Setting }
import ../rules/setup { Place }
import ../rules/space
import ../state
import ../words
import ./refusals

// What a field is for. The listed places are numbered from 1.
pub type Subject = setting(Setting, amount: Int) | listed(number: Int, place: Place) | new_place

// What has been typed, and not yet entered. It keeps the subject that it was begun for, since
// another tab may move a different place into its row meanwhile.
pub data Draft { subject: Subject, text: Text }

// A number counts once it's entered, so that "25" is never taken for "2" on the way. `complaint` is
// the message for one that was refused, which the caller shows. The caller also labels the field,
// and gives it its subject's id.
pub view NumberInput(subject: Subject, edit draft: Draft?, edit complaint: Text?, ...input) {
  live text = @draft?.text else subject.written()

  fn start_over() {
    @draft = none
    if @complaint.take() is not none { forget(subject) }
  }

  // A slider or a drag replaces all that was typed. A finger on either leaves the focus in the
  // field, which would otherwise keep its text and enter it later. A place has neither.
  task follow_setting {
    run while subject is :setting(_, _)
    restart on subject

    start_over()
  }

  fn retype(typed: Str) {
    match subject {
      // The complaint goes now and not on leaving, when that would move the form from under a
      // click.
      :setting(_, _) => start_over()
      // The places share one complaint, which may be about another of them, so it stays.
      :listed(_, _) => {}
      // So it does here, but the text that a notice would quote is being replaced.
      :new_place => forget(subject)
    }

    @draft = Draft { subject: @draft?.subject else subject, text: typed }
  }

  // The browser calls for this on Enter or on leaving, if the text isn't as it was at the focus.
  fn finish() {
    if subject is :new_place {
      // Leaving doesn't add a place, so it may yet be lost. The class `filled` has no style. It's
      // only there for this selector, which the next hall's empty field doesn't match.
      if not @text.is_blank() { watch(subject, @text, "#{subject.id()}.filled") }
    } else if @draft.take() is some(typed) {
      // Taking the draft puts a refused number back, so the field shows what the plan uses.
      @complaint = typed.enter()
    }
  }

  // A setting or a listed place only has a draft by now if it was typed back to its first text.
  fn leave() {
    match subject {
      // That's a new number if the slider has moved since, so it's entered.
      :setting(_, _) => finish()
      // That changes nothing, so it's dropped, and the row again shows whichever place it has.
      :listed(_, _) => @draft = none
      // It waits for Enter or its button.
      :new_place => {}
    }
  }

  <input
    inputmode={subject.keypad()}
    autocomplete="off"
    maxlength="12"
    class.filled={subject is :new_place and not @text.is_blank()}
    value={@text}
    on.input={retype(value)}
    on.change={finish()}
    on.blur={leave()}
    ...
  />
}

// Returns the draft and the complaint that the field is left with. A new place that's refused stays
// to be put right, since there's none to put back.
pub fn add_place(typed: Str) -> (Draft?, Text?) {
  draft = Draft { subject: :new_place, text: typed }
  complaint = draft.enter() else return (none, none)
  (draft, complaint)
}

// The place no longer counts, so no notice may say that it does.
pub fn remove_place(number: Int, place: Place) {
  forget(:listed(number, place))
  state.remove_place(place)
}

// Uses the number, or else returns the complaint.
fn Draft.enter(self) -> Text? {
  forget(@subject)
  why = try @use_or_explain()
  watch(@subject, @text, "#{@subject.complaint_id()}")

  // A blank isn't quoted. To a setting only ASCII spaces are blank, so it quotes a no-break one.
  is_blank = if @subject is :setting(_, _) { @text.trim().is_empty() } else { @text.is_blank() }
  if is_blank { why } else { words.complaint(@text, why) }
}

fn Draft.use_or_explain(self) -> Text? {
  {
    match @subject {
      :setting(setting, _) => {
        state.set(setting, setting.read(@text) else return words.setting_range(setting))
      }
      :listed(_, place) => state.change_place(place, places.read(@text))
      :new_place => state.add_place(places.read(@text))
    }
  } catch refusal {
    return words.place_refusal(refusal)
  }

  none
}

// Has a notice take over once the field, or what the selector `sign` matches, is out of sight.
fn watch(subject: Subject, typed: Str, sign: Str) {
  notice = words.lost_number(typed, subject.full_name(), subject.kept())
  refusals.watch("{subject.id()}", sign, notice)
}

fn forget(subject: Subject) { refusals.forget(subject.id()) }

pub fn Subject.id(self) -> HtmlName {
  match self {
    :setting(setting, _) => "setting-{setting.name}"
    :listed(number, _) => "place-{number}"
    :new_place => "new-place"
  }
}

// A setting's complaint is under its field. The places' is under their list, since a place can be
// refused for what's in the other rows, and its own row may have gone.
pub fn Subject.complaint_id(self) -> HtmlName {
  if self is :setting(setting, _) { "refused-{setting.name}" } else { "refused-place" }
}

pub fn Subject.label(self) -> Text {
  match self {
    :setting(setting, _) => setting.label
    :listed(number, _) => "Place {number}"
    :new_place => "New place"
  }
}

// The label, and the hall if it belongs to one.
fn Subject.full_name(self) -> Text {
  if self is :setting(setting, _) and not setting.belongs_to_hall() { return @label() }
  "{@label()} in {state.tour.venue().name}"
}

// What the field shows when nothing is being typed.
fn Subject.written(self) -> Text {
  match self {
    :setting(setting, amount) => setting.write(amount)
    :listed(_, place) => words.decimal(space.meters(place))
    :new_place => ""
  }
}

// What still counts after a refusal. Another tab may have removed a listed place.
fn Subject.kept(self) -> Text? {
  match self {
    :setting(setting, _) => words.amount(setting, setting.get(state.setup))
    :listed(_, place) if state.setup.hall.places.has(place) => words.tape(place)
    :listed(_, _) | :new_place => none
  }
}

// A place doesn't ask for a phone's keypad, since that may have no minus.
fn Subject.keypad(self) -> Literal? {
  :setting(setting, _) = self else return none
  if setting.is_length() { "decimal" } else { "numeric" }
}
