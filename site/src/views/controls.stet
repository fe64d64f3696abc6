// The form: a number to type and a slider for each setting.
import icons { Icon }
import ../rules/setting { Setting }
import ../state
import ./number_input { Draft, NumberInput, Subject }
import ./places { PlaceList }
import ./slider { Slider }
import ./solo_switch { SoloSwitch }

pub view Controls() {
  // On a phone the form is a drawer, so that the pictures can be seen while a slider moves.
  var is_open = false

  <aside class="controls" class.open={@is_open} aria-label="Measurements">
    <button class="drawer primary" aria-expanded={@is_open} on.click={@is_open = not @is_open}>
      <Icon name={if @is_open { icons.chevron_down } else { icons.sliders_horizontal }}/>
      if @is_open { "Hide measurements" } else { "Change measurements" }
    </button>
    // The form starts over for each hall, also one that moves up into a removed one's position.
    <div class="groups" key={(state.tour.current, state.tour.venues.size)}>
      <Group title="This hall" settings={[:stage_width, :stand_height, :distance, :amps]}/>
      <SoloSwitch/>
      <section aria-label="Places for stands">
        <h2>"Places for stands"</h2>
        <PlaceList listed={state.setup.hall.places}/>
      </section>
      <Group
        title="Our lamps"
        settings={[:beam_angle, :lumens, :lamps, :stands, :lamps_per_stand, :watts]}
      />
      <Group title="This stage" settings={[:stage_height, :actors_depth, :wall_gap]}/>
      <Group title="Our cast" settings={[:face_height, :lux_needed]}/>
    </div>
  </aside>
}

view Group(title: Str, settings: List<Setting>) {
  <section aria-label={title}>
    <h2>{title}</h2>
    for setting in settings {
      <Field setting={setting} amount={setting.get(state.setup)}/>
    }
  </section>
}

view Field(setting: Setting, amount: Int) {
  var draft: Draft? = none
  var complaint: Text? = none
  live subject = Subject.setting(setting, amount)

  <div class="field">
    <label for={@subject.id()}>{@subject.label()}</label>
    <span class="entry">
      <NumberInput
        id={@subject.id()}
        subject={@subject}
        draft={edit @draft}
        complaint={edit @complaint}
      />
      <span class="unit">{setting.unit}</span>
    </span>
    <Slider
      class="slider"
      aria-label="{setting.label} slider"
      aria-valuetext="{setting.write(amount)} {setting.unit}"
      min={setting.least}
      max={setting.most}
      step={setting.step}
      amount={amount}
      on.slide={state.set(setting, value)}
    />
    if @complaint is some(text) { <p id={@subject.complaint_id()} role="alert">{text}</p> }
  </div>
}
