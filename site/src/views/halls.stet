// The tabs that choose a hall, and the buttons that add, rename and remove one.
import icons { Icon }
import unicode
import widgets/dialog
import widgets/tabs
import widgets/toasts
import ../rules/plan { has_enough_lamps }
import ../rules/setup { Company, Setup }
import ../rules/tour { Venue }
import ../state

type Naming = adding | renaming

action remove_hall() {
  overlap if running

  index = state.tour.current
  venue = state.remove_hall() else return
  if await toasts.show_with_button("Removed {venue.name}.", "Undo") {
    state.restore_hall(index, venue)
  }
}

pub view Halls() {
  var naming: Naming? = none
  live venues = state.tour.venues

  // Only its tab names the open hall, and the tabs scroll when they don't all fit.
  task keep_open_hall_in_sight {
    restart on state.tour.current, state.tour.venue().name

    await next_draw()
    Window.scroll_into_view("hall-{state.tour.current}")
  }

  <div class="halls">
    <tabs.Tabs
      id="halls"
      class="hall-tabs"
      aria-label="Halls"
      items={List.filled_by(@venues.size, index => index)}
      selected={state.tour.current}
      on.select={state.choose_hall(value)}
    >
      view label(index) {
        if @venues.get(index) is some(venue) {
          <HallLabel index={index} company={state.tour.company} venue={venue}/>
        }
      }
    </tabs.Tabs>
    <div class="tools">
      <Tool label="Add a hall" on.click={@naming = :adding}><Icon name={icons.plus}/></Tool>
      <Tool label="Rename this hall" on.click={@naming = :renaming}>
        <Icon name={icons.pencil}/>
      </Tool>
      <Tool label="Remove this hall" disabled={@venues.size == 1} on.click={remove_hall()}>
        <Icon name={icons.trash}/>
      </Tool>
    </div>
  </div>
  if @naming is some(naming) { <NameDialog naming={naming} on.close={@naming = none}/> }
}

view HallLabel(index: Int, company: Company, venue: Venue) {
  live is_covered = has_enough_lamps(Setup { company, hall: venue.hall })

  <span id="hall-{index}" class="hall" class.short={not @is_covered}>
    <Icon name={if @is_covered { icons.circle_check } else { icons.triangle_alert }}/>
    <span class="name">{venue.name}</span>
    <span class="sr-only">
      if @is_covered { ", covered" } else { ", has dark stretches" }
    </span>
  </span>
}

view Tool(label: Str, children: view(), ...button) {
  <button class="ghost icon" aria-label={label} data-tip={label} ...>children()</button>
}

view NameDialog(naming: Naming, on.close) {
  var opened_for = state.tour.venue()
  var name = if naming == :renaming { @opened_for.name } else { "" }
  live trimmed = unicode.trim(@name)
  live title = if naming == :adding { "Add a hall" } else { "Rename this hall" }

  fn submit() {
    if @trimmed.is_empty() { return }
    match naming {
      :adding => state.add_hall(@trimmed)
      :renaming => if not state.rename_hall(@opened_for, @trimmed) {
        toasts.show(
          "{@opened_for.name} wasn’t renamed, since it was changed or removed in another tab.",
          kind: :warning,
        )
      }
    }

    on.close()
  }

  <dialog.Dialog aria-label={@title} on.close={on.close()}>
    <form on.submit={submit()}>
      <h2>{@title}</h2>
      <label>"Name" <input autofocus maxlength="40" value={edit @name}/></label>
      if naming == :adding {
        <p class="muted">
          "It starts with the measurements of {state.tour.venue().name}, and no places for stands."
        </p>
      }
      <footer>
        <button type="button" on.click={on.close()}>"Cancel"</button>
        <button class="primary" disabled={@trimmed.is_empty()}>"Save"</button>
      </footer>
    </form>
  </dialog.Dialog>
}
