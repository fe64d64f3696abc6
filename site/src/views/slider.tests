import random
import test_tabs { css, role }
import ../helpers {
  drag_knob, enter, knob, open_form_on_phone, open_phone, saved_tour, touch, verdict,
}
import ../rules/setting { Setting }

with test_tabs

test "a swipe up from the circuit limit's track scrolls the form, and a drag sideways sets it" {
  tab = open_form_on_phone("Melville church")
  enter(tab, "Lamps owned", "6")
  enter(tab, "Stage width", "11")
  tab.hover("Circuit limit slider")
  before = tab.bounding_box("Circuit limit").y
  touch(tab, "Circuit limit slider", 0.75, [(0.0, -150.0)])
  expect tab.bounding_box("Circuit limit").y < before - 100.0
  expect tab.value("Circuit limit") == "10" and tab.value("Circuit limit slider") == "10"
  tab.reload()
  expect saved_tour(tab).setup().hall.amps == 10
  expect verdict(tab)[0] == "1.04 m of the stage stays dark"

  tab.tap("Change measurements")
  drag_knob(tab, :amps, 16)
  expect tab.value("Circuit limit") == "16" and verdict(tab)[0] == "5 lamps cover the stage"
}

// A finger may wobble to the side before it goes up or down, and then drift toward the middle.
test "a touch that scrolls changes no setting, from any slider's track or knob" {
  set_time_limit(5m)
  setting = each(Setting.all)
  tab = open_form_on_phone("Melville church")
  slider = "{setting.label} slider"
  before = (saved_tour(tab), tab.value(setting.label), tab.value(slider))
  var rng = random.new(Int(setting))
  for along in [knob(tab, setting), 0.75, rng.float()] {
    tab.hover(slider)
    wobble = F64(rng.below(25) - 12)
    down = if rng.below(2) == 0 and tab.bounding_box(slider).y < 620.0 { 75.0 } else { -75.0 }
    drift = rng.float() * if along < 0.5 { 120.0 } else { -120.0 }
    touch(tab, slider, along, [(wobble, 0.0), (0.0, down), (drift, down)])
    expect (saved_tour(tab), tab.value(setting.label), tab.value(slider)) == before
  }
}

test "a touch that scrolls doesn't move the actor, from its slider or a picture" {
  tab = open_phone()
  target =
    each("Where the actor stands", css("#front svg"), css("#overhead svg"), css("#graph svg"))
  tab.finger_down(target, 100.0, 10.0)
  tab.finger_move(target, 100.0, -200.0)
  tab.finger_up()
  expect tab.value("Where the actor stands") == "450"

  tab.finger_down(target, 100.0, 10.0)
  tab.finger_move(target, 200.0, 10.0)
  tab.finger_up()
  expect tab.value("Where the actor stands") != "450"
}

test "a short slide counts when the finger lifts, and keys still work after a swipe" {
  tab = open_form_on_phone("Melville church")
  touch(tab, "Lamps owned slider", 4.6 / 24.0, [(6.0, 0.0)])
  expect saved_tour(tab).company.lamps == 5
  touch(tab, "Lamps owned slider", 0.75, [(0.0, -100.0)])
  tab.press_in("Lamps owned slider", "right")
  expect saved_tour(tab).company.lamps == 6
  tab.finger_down("Lamps owned slider", 300.0, 16.0)
  tab.cancel_touch()
  tab.press_in("Lamps owned slider", "right")
  expect saved_tour(tab).company.lamps == 7
}

test "a tap on a picture moves the actor, and so does a mouse's press on its slider" {
  tab = open_phone()
  tab.finger_down(css("#graph svg"), 177.5, 100.0)
  tab.finger_up()
  expect tab.value("Where the actor stands") == "225"
  tab.point_at("Where the actor stands", 1.0, 8.0)
  tab.pointer_down()
  expect tab.value("Where the actor stands") == "0"
}

test "a slider replaces what was typed in its field, for good" {
  tab = open_form_on_phone("Orlando community center")
  tab.type("Distance to the stage", "3")
  drag_knob(tab, :distance, 400)
  expect tab.value("Distance to the stage") == "4.0"
  ending = each("Hide measurements", "Print", "reload")
  if ending == "reload" { tab.reload() } else { tab.focus(ending) }
  if ending == "Hide measurements" { tab.tap(ending) }
  expect saved_tour(tab).setup().hall.distance == 400
  expect verdict(tab)
    == ["4 lamps cover the stage", "Every face on the actors’ line gets at least 222 lux."]
  expect tab.has_text(css(".sheet"), "Set the stands 4.00 m from the stage")
}

test "whichever came last counts, of any typing and any slide" {
  set_time_limit(5m)
  setting = each(Setting.all)
  tab = open_form_on_phone("Melville church")
  start = setting.get(saved_tour(tab).setup())
  for typed in [setting.write(setting.least), "lots"] {
    tab.type(setting.label, typed)
    touch(tab, "{setting.label} slider", knob(tab, setting), [(20.0, 0.0)])
    slid = setting.get(saved_tour(tab).setup())
    expect slid > start and tab.value(setting.label) == setting.write(slid)
    tab.press("tab")
    expect setting.get(saved_tour(tab).setup()) == slid and tab.count(role(:alert)) == 0
  }

  // This is what the field held when it got the focus, so the browser sees no change in it.
  first = tab.value(setting.label)
  tab.focus(setting.label)
  touch(tab, "{setting.label} slider", knob(tab, setting), [(-20.0, 0.0)])
  expect tab.value(setting.label) != first
  tab.type(setting.label, first)
  tab.press("tab")
  expect setting.write(setting.get(saved_tour(tab).setup())) == first
}

test "dragging the lamp replaces a typed distance, but scrolling doesn't" {
  tab = open_form_on_phone("Yeoville school")
  tab.type("Distance to the stage", "3")
  touch(tab, "Distance to the stage slider", 0.75, [(0.0, -30.0)])
  expect tab.value("Distance to the stage") == "3"

  tab.scroll_by(css(".answer h2"), 0.0, tab.bounding_box("Move the lamps").y - 200.0)
  tab.finger_down("Move the lamps", 15.0, 15.0)
  tab.finger_move("Move the lamps", -15.0, 15.0)
  tab.finger_up()
  dragged = saved_tour(tab).setup().hall.distance
  expect dragged > 400 and tab.value("Distance to the stage") == Setting.distance.write(dragged)
  tab.tap("Hide measurements")
  expect saved_tour(tab).setup().hall.distance == dragged
}
