// The form: a number to type and a slider for each setting.
import icons { Icon }
import ../rules/setting { Setting }
import ../state
import ../words
import ./places { PlaceList }
import ./refusals
import ./slider { Slider }
import ./solo_switch { SoloSwitch }

pub view Controls() {
  // On a phone the form is a drawer, so that the pictures can be seen while a slider moves.
  var is_open = false

  <aside class="controls" class.open={@is_open} aria-label="Measurements">
    <button class="drawer primary" aria-expanded={@is_open} on.click={@is_open = not @is_open}>
      <Icon name={if @is_open { icons.chevron_down } else { icons.sliders_horizontal }}/>
      if @is_open { "Hide measurements" } else { "Change measurements" }
    </button>
    // The form starts over for each hall, also one that moves up into a removed one's position.
    <div class="groups" key={(state.tour.current, state.tour.venues.size)}>
      <Group title="This hall" settings={[:stage_width, :stand_height, :distance, :amps]}/>
      <SoloSwitch/>
      <section aria-label="Places for stands">
        <h2>"Places for stands"</h2>
        <PlaceList listed={state.setup.hall.places}/>
      </section>
      <Group
        title="Our lamps"
        settings={[:beam_angle, :lumens, :lamps, :stands, :lamps_per_stand, :watts]}
      />
      <Group title="This stage" settings={[:stage_height, :actors_depth, :wall_gap]}/>
      <Group title="Our cast" settings={[:face_height, :lux_needed]}/>
    </div>
  </aside>
}

view Group(title: Str, settings: List<Setting>) {
  <section aria-label={title}>
    <h2>{title}</h2>
    for setting in settings {
      <Field setting={setting} amount={setting.get(state.setup)}/>
    }
  </section>
}

// A typed number counts once it's entered, so that "25" is never taken for "2" on the way. One
// that's refused is put back, so the field always shows what the plan uses.
view Field(setting: Setting, amount: Int) {
  // What has been typed, and not yet entered.
  var draft: Text? = none
  var refused: Text? = none

  // A newer number replaces all that was typed. A finger on the slider leaves the focus in the
  // field, which would otherwise keep its text and enter it later.
  fn forget_typing() {
    @draft = none
    if @refused.take() is not none { refusals.forget(setting.name) }
  }

  task follow_amount {
    restart on amount

    forget_typing()
  }

  // A refusal goes now and not on leaving, when that would move the form from under a click.
  fn retype(text: Str) {
    forget_typing()
    @draft = text
  }

  fn enter() {
    typed = @draft.take() else return
    if setting.read(typed) is some(number) {
      state.set(setting, number)
    } else {
      @refused = typed.trim()
      refusals.watch(setting.name, "#refused-{setting.name}", notice(setting, typed))
    }
  }

  <div class="field">
    <label for={setting.name}>{setting.label}</label>
    <span class="entry">
      <input
        id={setting.name}
        inputmode={if setting.is_length() { "decimal" } else { "numeric" }}
        autocomplete="off"
        maxlength="12"
        value={@draft else setting.write(amount)}
        on.input={retype(value)}
        on.change={enter()}
        on.blur={enter()}
      />
      <span class="unit">{setting.unit}</span>
    </span>
    <Slider
      class="slider"
      aria-label="{setting.label} slider"
      aria-valuetext="{setting.write(amount)} {setting.unit}"
      min={setting.least}
      max={setting.most}
      step={setting.step}
      amount={amount}
      on.slide={state.set(setting, value)}
    />
    if @refused is some(typed) {
      <p id="refused-{setting.name}" role="alert">{complaint(setting, typed)}</p>
    }
  </div>
}

fn notice(setting: Setting, typed: Str) -> Text {
  hall = if setting.belongs_to_hall() { " in {state.tour.venue().name}" } else { "" }
  kept = words.amount(setting, setting.get(state.setup))
  refusals.notice(typed, "{setting.label}{hall}", kept)
}

fn complaint(setting: Setting, typed: Str) -> Text {
  kind = if setting.is_length() { "a length" } else { "a whole number" }
  request = "Enter {kind} from {setting.write(setting.least)} to {setting.write(setting.most)}."
  if typed.is_empty() { request } else { "“{typed}” wasn’t used. {request}" }
}
