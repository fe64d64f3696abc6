import test_tabs { css }
import ../helpers { bounds, enter, open_steep_hall }

with test_tabs

// In the steep hall the stand's 5 m and its margins are 6.6 m in 320 units, so a meter is 48.48
// units. The stand is at x = 142.4, the wall at x = 457.6, and the floor at y = 280.

test "the cone runs from the lamp to where its edges land" {
  tab = open_steep_hall()
  expect tab.texts(css("#side .span")) == ["3.00 m", "1.00 m", "2.50 m"]
  expect tab.texts(css("#side .stand-height, #side .face-height, #side .tilt"))
    == ["37° down", "1.50 m", "5.00 m"]
  expect bounds(tab, "#side .axis") == [142, 38, 336, 183]

  // The lower edge meets the stage 3.532 m from the stand, and the upper one meets the wall 2.391 m
  // above the hall floor.
  expect bounds(tab, "#side [data-lamp='1'] .oval") == [314, 256, 458, 256]
  expect bounds(tab, "#side [data-lamp='1'] .on-wall") == [458, 164, 458, 256]
  expect bounds(tab, "#side .cone:nth-of-type(2)") == [142, 38, 458, 256]
}

test "the shadow climbs the wall as the lamp comes down" {
  tab = open_steep_hall()
  enter(tab, "Stage width", "6")
  expect tab.is_visible("Lamp 2’s shadow ends on the floor")
  expect bounds(tab, "#side .shaded.on-wall").is_empty()

  // The ray over the crown drops 0.88 m in 4 m, and so another 0.55 m on its way to the wall.
  enter(tab, "Stand height", "3")
  expect tab.is_visible("Lamp 2’s shadow reaches 1.07 m up the wall")

  // A meter is now 71.0 units.
  expect bounds(tab, "#side .shaded.on-wall") == [531, 169, 531, 245]
}

test "an actor in the dark has no shadow" {
  tab = open_steep_hall()
  enter(tab, "Lamps owned", "1")
  tab.type("Where the actor stands", "20")
  expect tab.is_visible("The actor is outside the nearest beam")
  expect bounds(tab, "#side .shadow").is_empty()
}

test "a beam that never meets the floor gets no oval" {
  tab = open_steep_hall()
  expect tab.count(css("#side .oval")) == 3
  enter(tab, "Stand height", "0.6")
  expect tab.count(css("#side .oval")) == 0
}
