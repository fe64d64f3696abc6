import test_tabs { css }
import ../helpers {
  drag_knob, enter, knob, open_form_on_phone, open_phone, saved_tour, touch, verdict,
}
import ../rules/setting { Setting }

with test_tabs

test "a swipe up from the circuit limit's track scrolls the form, and a drag sideways sets it" {
  tab = open_form_on_phone("Melville church")
  enter(tab, "Lamps owned", "6")
  enter(tab, "Stage width", "11")
  tab.focus("Circuit limit")
  before = tab.bounding_box("Circuit limit").y
  touch(tab, "Circuit limit slider", 0.75, [(0.0, -150.0)])
  expect tab.bounding_box("Circuit limit").y < before - 100.0
  expect tab.value("Circuit limit") == "10" and tab.value("Circuit limit slider") == "10"
  tab.reload()
  expect saved_tour(tab).setup().hall.amps == 10
  expect verdict(tab)[0] == "1.04 m of the stage stays dark"

  tab.tap("Change measurements")
  drag_knob(tab, :amps, 16)
  expect tab.value("Circuit limit") == "16" and verdict(tab)[0] == "5 lamps cover the stage"
}

// A finger may wobble to the side before it goes up or down, and then drift toward the middle.
data Swipe {
  percent_along: Int where 0 <= it <= 100,
  wobble: Int where -12 <= it <= 12,
  drift: Int where 0 <= it <= 120,
  is_down: Bool,
}

test "a touch that scrolls changes no setting, from any slider's track or knob" (
  setting: Setting,
  swipe: Swipe,
) {
  set_time_limit(5m)
  tab = open_form_on_phone("Melville church")
  slider = "{setting.label} slider"
  before = (saved_tour(tab), tab.value(setting.label), tab.value(slider))
  for along in [F64(swipe.percent_along) / 100.0, knob(tab, setting)] {
    tab.focus(slider)
    down = if swipe.is_down and tab.bounding_box(slider).y < 620.0 { 75.0 } else { -75.0 }
    drift = F64(if along < 0.5 { swipe.drift } else { -swipe.drift })
    touch(tab, slider, along, [(F64(swipe.wobble), 0.0), (0.0, down), (drift, down)])
    expect (saved_tour(tab), tab.value(setting.label), tab.value(slider)) == before
  }
}

test "nor does it move the actor, from its slider or a picture" {
  tab = open_phone()
  target =
    each("Where the actor stands", css("#front svg"), css("#overhead svg"), css("#graph svg"))
  tab.finger_down(target, 100.0, 10.0)
  tab.finger_move(target, 100.0, -200.0)
  tab.finger_up()
  expect tab.value("Where the actor stands") == "450"

  tab.finger_down(target, 100.0, 10.0)
  tab.finger_move(target, 200.0, 10.0)
  tab.finger_up()
  expect tab.value("Where the actor stands") != "450"
}
