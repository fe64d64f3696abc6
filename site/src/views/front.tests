import test_tabs { css }
import ../helpers { bounds, enter, number, open_steep_hall, open_steep_hall_with_two_lamps }

with test_tabs

// In the steep hall a meter on the actors' line is 61.25 units, as it is in the graph. The eye's
// level is y = 104.5, and the wall is at 14 / 16.5 of the actors' scale.

test "the patches cross the faces where the graph says" {
  tab = open_steep_hall_with_two_lamps()
  expect tab.count(css("#front .patch")) == 2 and tab.count(css("#front .gap")) == 3
  expect number(tab, "#front .gap + .gap:not(:last-of-type)", "x")
    .is_near(55.0 + 61.25 * 3.34, 0.01)
  expect number(tab, "#front .gap + .gap:not(:last-of-type)", "width").is_near(61.25 * 1.32, 0.01)
}

test "the pool and the shadow on the wall are as high as the side view has them" {
  tab = open_steep_hall()

  // The pool reaches 1.891 m above the stage, which is 1.709 m below the eye.
  expect bounds(tab, "#front [data-lamp='2'] .wash")[1] == 193
  expect bounds(tab, "#front [data-lamp='2'] .shadow.on-wall").is_empty()

  // With the stand at 3 m, the shadow reaches 1.07 m above the stage, which is 2.53 m below the
  // eye.
  enter(tab, "Stand height", "3")
  tab.type("Where the actor stands", "300")
  expect bounds(tab, "#front [data-lamp='2'] .shadow.on-wall")[1] == 236
  expect bounds(tab, "#front [data-lamp='4'] .shadow.on-wall").is_empty()
}

test "the actor is drawn under the pointer" {
  tab = open_steep_hall()
  tab.point_at(css("#front svg"), 300.0 + 61.25 * 3.0, 200.0)
  tab.pointer_down()
  tab.pointer_up()
  expect tab.value("Where the actor stands") == "700"
  actor = bounds(tab, "#front .unlit")
  expect (actor[0], actor[2]) == (466, 502)
}

test "a patch reaches as high as its beam does over the actors" {
  // The upper edge goes down at 21.87°, so it crosses the actors' line 0.706 m below the eye.
  tab = open_steep_hall()
  enter(tab, "Lamps owned", "1")
  expect bounds(tab, "#front .patch")[1] == 148
}
