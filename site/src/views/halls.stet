// The tabs that choose a hall, and the buttons that add, rename and remove one.
import icons { Icon }
import page
import unicode
import widgets/dialog
import widgets/tabs
import widgets/toasts
import ../rules/plan { has_enough_lamps }
import ../rules/setup { Company, Setup }
import ../rules/tour { Venue }
import ../state

type Naming = adding | renaming

action remove_hall() {
  overlap if running

  index = state.tour.current
  venue = state.remove_hall() else return
  if await toasts.show_with_button("Removed {venue.name}.", "Undo") {
    state.restore_hall(index, venue)
  }
}

pub view Halls() {
  var naming: Naming? = none

  <div class="halls">
    <HallTabs venues={state.tour.venues}/>
    <div class="tools">
      <Tool label="Add a hall" on.click={@naming = :adding}><Icon name={icons.plus}/></Tool>
      <Tool label="Rename this hall" on.click={@naming = :renaming}>
        <Icon name={icons.pencil}/>
      </Tool>
      <Tool
        label="Remove this hall"
        disabled={state.tour.venues.size == 1}
        on.click={remove_hall()}
      >
        <Icon name={icons.trash}/>
      </Tool>
    </div>
  </div>
  if @naming is some(naming) { <NameDialog naming={naming} on.close={@naming = none}/> }
}

// How many halls are hidden or cut off at each end of the row.
data Hidden { earlier: Int = 0, later: Int = 0 }

// The tabs scroll when they don't all fit, and an arrow at each end counts the halls beyond it.
view HallTabs(venues: List<Venue>) {
  var hidden = Hidden {}
  live is_crowded = venues.size > 1 and @hidden != Hidden {}

  // Only its tab names the open hall.
  task keep_open_hall_in_sight {
    run while venues.size > 1
    restart on state.tour.current, state.tour.venue().name, venues.size

    // The second time allows for the arrows, which take some of the row when they appear.
    for _ in 0..2 {
      await next_draw()
      Window.scroll_into_view("hall-{state.tour.current}")
      await next_draw()
      @hidden = count_hidden()
    }
  }

  task follow_row_width {
    run while venues.size > 1

    await page.watch_rect("#halls", _ => { @hidden = count_hidden() })
  }

  <div class="hall-row">
    if @is_crowded {
      <Arrow
        label="Show earlier halls"
        beyond={@hidden.earlier}
        on.press={scroll_tabs(@hidden.earlier - 1, 1.0)}
      >
        <Icon name={icons.chevron_left}/>"{@hidden.earlier}"
      </Arrow>
    }
    <tabs.Tabs
      id="halls"
      class="hall-tabs"
      aria-label="Halls"
      items={List.filled_by(venues.size, index => index)}
      selected={state.tour.current}
      on.select={state.choose_hall(value)}
      on.scroll={@hidden = count_hidden()}
    >
      view label(index) {
        if venues.get(index) is some(venue) {
          <HallLabel index={index} company={state.tour.company} venue={venue}/>
        }
      }
    </tabs.Tabs>
    if @is_crowded {
      <Arrow
        label="Show later halls"
        beyond={@hidden.later}
        on.press={scroll_tabs(venues.size - @hidden.later, 0.0)}
      >
        "{@hidden.later}"<Icon name={icons.chevron_right}/>
      </Arrow>
    }
  </div>
}

fn count_hidden() -> Hidden {
  var hidden = Hidden {}
  row = page.rect("#halls") else return hidden
  for index in 0..state.tour.venues.size {
    label = page.rect("#hall-{index}") else continue
    if label.x < row.x - 1.0 {
      hidden.earlier += 1
    } else if label.x + label.width > row.x + row.width + 1.0 {
      hidden.later += 1
    }
  }

  hidden
}

// Brings a hall this part of the way along the row, where 0 is its start and 1 its end.
fn scroll_tabs(index: Int, along: F64) {
  row = page.rect("#halls") else return
  first = page.rect("#hall-0") else return
  label = page.rect("#hall-{index}") else return
  left = label.x - first.x - along * (row.width - label.width)
  Window.scroll("halls", left.round().to_int_clamped(), 0)
}

// It isn't `disabled` at the end of the row, since it would then lose the focus.
view Arrow(label: Str, beyond: Int, on.press, children: view()) {
  <button
    class="ghost more"
    aria-label={label}
    aria-description="{beyond} more"
    aria-disabled={beyond == 0}
    on.click={if beyond > 0 { on.press() }}
  >
    children()
  </button>
}

view HallLabel(index: Int, company: Company, venue: Venue) {
  live is_covered = has_enough_lamps(Setup { company, hall: venue.hall })

  <span id="hall-{index}" class="hall" class.short={not @is_covered}>
    <Icon name={if @is_covered { icons.circle_check } else { icons.triangle_alert }}/>
    <span class="name">{venue.name}</span>
    <span class="sr-only">
      if @is_covered { ", covered" } else { ", has dark stretches" }
    </span>
  </span>
}

view Tool(label: Str, children: view(), ...button) {
  <button class="ghost icon" aria-label={label} data-tip={label} ...>children()</button>
}

view NameDialog(naming: Naming, on.close) {
  var opened_for = state.tour.venue()
  var name = if naming == :renaming { @opened_for.name } else { "" }
  live trimmed = unicode.trim(@name)
  live title = if naming == :adding { "Add a hall" } else { "Rename this hall" }

  fn submit() {
    if @trimmed.is_empty() { return }
    match naming {
      :adding => state.add_hall(@trimmed)
      :renaming => if not state.rename_hall(@opened_for, @trimmed) {
        toasts.show(
          "{@opened_for.name} wasn’t renamed, since it was changed or removed in another tab.",
          kind: :warning,
        )
      }
    }

    on.close()
  }

  <dialog.Dialog aria-label={@title} on.close={on.close()}>
    <form on.submit={submit()}>
      <h2>{@title}</h2>
      <label>"Name" <input autofocus maxlength="40" value={edit @name}/></label>
      if naming == :adding {
        <p class="muted">
          "It starts with the measurements of {state.tour.venue().name}, and no places for stands."
        </p>
      }
      <footer>
        <button type="button" on.click={on.close()}>"Cancel"</button>
        <button class="primary" disabled={@trimmed.is_empty()}>"Save"</button>
      </footer>
    </form>
  </dialog.Dialog>
}
