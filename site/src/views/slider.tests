import test_tabs { css }
import ../helpers { drag_knob, enter, open_form_on_phone, saved_tour, touch, verdict }

with test_tabs

test "a swipe up from the circuit limit's track scrolls the form, and a drag sideways sets it" {
  tab = open_form_on_phone("Melville church")
  enter(tab, "Lamps owned", "6")
  enter(tab, "Stage width", "11")
  tab.focus("Circuit limit")
  before = tab.bounding_box("Circuit limit").y
  touch(tab, "Circuit limit slider", 0.75, [(0.0, -150.0)])
  expect tab.bounding_box("Circuit limit").y < before - 100.0
  expect tab.value("Circuit limit") == "10" and tab.value("Circuit limit slider") == "10"
  tab.reload()
  expect saved_tour(tab).setup().hall.amps == 10
  expect verdict(tab)[0] == "1.04 m of the stage stays dark"

  tab.tap("Change measurements")
  drag_knob(tab, :amps, 16)
  expect tab.value("Circuit limit") == "16" and verdict(tab)[0] == "5 lamps cover the stage"
}
