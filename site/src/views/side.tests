import test_tabs { BrowserTab, css, open_blank_tab }
import ../helpers { bounds, enter, open_steep_hall }

with test_tabs

// In the steep hall the stand's 5 m and its margins are 6.6 m in 320 units, so a meter is 48.48
// units. The stand is at x = 142.4, the wall at x = 457.6, and the floor at y = 280.

test "the cone runs from the lamp to where its edges land" {
  tab = open_steep_hall()
  expect tab.texts(css("#side .span")) == ["3.00 m", "1.00 m", "2.50 m"]
  expect tab.texts(css("#side .stand-height, #side .face-height, #side .tilt"))
    == ["37° down", "1.50 m", "5.00 m"]
  expect bounds(tab, "#side .axis") == [142, 38, 336, 183]
  expect tab.count(css("#side .lantern[transform*='rotate(36.8']")) == 3

  // The lower edge meets the stage 3.532 m from the stand, and the upper one meets the wall 2.391 m
  // above the hall floor.
  expect bounds(tab, "#side [data-lamp='1'] .oval") == [314, 256, 458, 256]
  expect bounds(tab, "#side [data-lamp='1'] .on-wall") == [458, 164, 458, 256]
  expect bounds(tab, "#side .cone:nth-of-type(2)") == [142, 38, 458, 256]
}

test "the shadow climbs the wall as the lamp comes down" {
  tab = open_steep_hall()
  enter(tab, "Stage width", "6")
  expect tab.is_visible("Lamp 2’s shadow ends on the floor")
  expect bounds(tab, "#side .shaded.on-wall").is_empty()

  // The ray over the crown drops 0.88 m in 4 m, and so another 0.55 m on its way to the wall.
  enter(tab, "Stand height", "3")
  expect tab.is_visible("Lamp 2’s shadow reaches 1.07 m up the wall")

  // A meter is now 71.0 units.
  expect bounds(tab, "#side .shaded.on-wall") == [531, 169, 531, 245]
}

test "an actor in the dark has no shadow" {
  tab = open_steep_hall()
  enter(tab, "Lamps owned", "1")
  tab.type("Where the actor stands", "20")
  expect tab.is_visible("The actor is outside the nearest beam")
  expect bounds(tab, "#side .shadow").is_empty()
}

test "a beam that never meets the floor gets no oval" {
  tab = open_steep_hall()
  expect tab.count(css("#side .oval")) == 3
  enter(tab, "Stand height", "0.6")
  expect tab.count(css("#side .oval")) == 0
}

// The handle lies over the SVG, so this points at what holds them both, in the picture's units.
fn point_at(tab: BrowserTab, x: F64, y: F64) {
  pixels = tab.bounding_box(css(".holder")).width / 600.0
  tab.point_at(css(".holder"), x * pixels, y * pixels)
}

test "dragging the lamp sets its height and distance, until it's let go" {
  tab = open_steep_hall()
  point_at(tab, 150.0, 45.0)
  tab.pointer_down()

  // It goes 1 m back and 2 m down, by way of another place.
  point_at(tab, 60.0, 200.0)
  point_at(tab, 150.0 - 48.5, 45.0 + 97.0)
  expect tab.value("Distance to the stage") == "4.0" and tab.value("Stand height") == "3.0"
  tab.pointer_up()
  point_at(tab, 200.0, 200.0)
  expect tab.value("Distance to the stage") == "4.0" and tab.value("Stand height") == "3.0"

  // The picture has been fitted again, with the stand 3.75 m × 61.54 left of its middle.
  expect bounds(tab, "#side .axis")[0] == 69
}

test "the lamp can't be dragged onto the stage or under the floor" {
  tab = open_steep_hall()
  point_at(tab, 142.0, 38.0)
  tab.pointer_down()
  point_at(tab, 500.0, 315.0)
  tab.pointer_up()
  expect tab.value("Distance to the stage") == "0.5" and tab.value("Stand height") == "0.2"
}

test "the arrow keys move the lamp" {
  tab = open_steep_hall()
  tab.press_in("Move the lamps", "left")
  tab.press_in("Move the lamps", "down")
  expect tab.value("Distance to the stage") == "3.1" and tab.value("Stand height") == "4.9"
}

test "a touch that's interrupted lets go of the lamp" {
  tab = open_blank_tab()
  tab.add_touch_screen()
  tab.resize(1440, 1200)
  tab.visit("/")
  tab.finger_down("Move the lamps", 20.0, 20.0)
  tab.finger_move("Move the lamps", 20.0, 80.0)
  tab.cancel_touch()
  lowered = tab.value("Stand height")
  expect lowered != "3.3"

  // If the first finger still held it, a second one couldn't.
  tab.finger_down("Move the lamps", 20.0, 20.0, finger: 2)
  tab.finger_move("Move the lamps", 20.0, 80.0, finger: 2)
  expect tab.value("Stand height") != lowered
}
