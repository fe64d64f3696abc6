import test_tabs { css }
import ../helpers {
  add_places, bounds, caption, column, enter, number, open_sample, open_steep_hall, verdict,
}

with test_tabs

// In the steep hall the wall is 6.5 m from the stands. With its margins that's 8.255 m in 400
// units, so a meter is 48.46 units, the stands are at y = 337 and the wall is at y = 22.

test "each lamp's cone, oval and patch are where its edges land" {
  tab = open_steep_hall()
  expect tab.count(css("#overhead .oval")) == 3
  expect tab.is_visible("3 ovals on the floor, cut off by the wall")
  expect tab.texts(css("#overhead .tag")) == ["1", "2", "3"]
  expect tab.texts(css("#overhead .span")) == ["2.67 m", "2.67 m"]

  // The edges go down at 51.87° and 21.87°. The lower one drops the 3 m to the faces in 2.355 m,
  // and the 4.5 m to the stage in 3.532 m. The upper one meets the wall first.
  oval = bounds(tab, "#overhead [data-lamp='2'] .oval")
  expect (oval[1], oval[3]) == (22, 166)
  patch = bounds(tab, "#overhead [data-lamp='2'] .patch")
  expect (patch[1], patch[3]) == (22, 223)

  // The patch's half width is 3 m × sin 15° / √(0.6² − sin² 15°), or 1.434 m.
  expect patch[0] is 230 | 231 and patch[2] is 369 | 370
  expect bounds(tab, "#overhead [data-lamp='1'] .axis") == [171, 143, 171, 337]
  expect bounds(tab, "#overhead [data-lamp='2'] .cone")[3] == 337
}

test "beams that never meet the floor get no ovals" {
  tab = open_steep_hall()
  enter(tab, "Stand height", "0.6")
  expect tab.count(css("#overhead .cone")) == 4 and tab.count(css("#overhead .oval")) == 0
  expect tab.is_visible("No ovals: the light never meets the floor")
}

test "of three lamps that point up, only the two that are turned aside get ovals" {
  tab = open_sample("Yeoville school", typed: [("Stands owned", "1"), ("Stand height", "0.8")])
  expect verdict(tab)[0] == "3 lamps cover the stage"
  expect caption(tab, "#overhead") == "1 beam never meets the floor"
  expect column(tab, :tilt) == ["12° up", "13° up", "12° up"]
  expect column(tab, :turn) == ["28° left", "straight ahead", "28° right"]
  expect [1, 2, 3].map(lamp => tab.count(css("#overhead [data-lamp='{lamp}'] .oval"))) == [1, 0, 1]
}

test "ovals that end at the stage's front aren't said to reach the wall" {
  // The lamps are lower than the stage, so they light the hall's floor and the wall, but not the
  // stage's floor.
  tab = open_steep_hall()
  enter(tab, "Stage height", "1.2")
  enter(tab, "Stand height", "1")
  enter(tab, "Beam angle", "100")
  expect caption(tab, "#overhead") == "4 ovals on the floor"
}

test "the shadow is drawn on the wall behind the actor" {
  tab = open_steep_hall()
  expect bounds(tab, "#overhead [data-lamp='2'] .shaded").is_empty()

  // From a level lamp, the actor's 0.585 m grows by 6.5 / 4 to 0.95 m, which is 46 units.
  enter(tab, "Stand height", "2")
  enter(tab, "Stage width", "2")
  expect bounds(tab, "#overhead .shaded") == [277, 19, 323, 19]
}

test "dark stretches are marked on the actors' line" {
  tab = open_steep_hall()
  expect tab.count(css("#overhead .gap")) == 0
  enter(tab, "Lamps owned", "1")
  expect tab.count(css("#overhead .gap")) == 2

  // The second runs from 1.34 m right of center to the edge.
  expect number(tab, "#overhead .gap + .gap", "x").is_near(300.0 + 1.34 * 48.46, 0.1)
  expect number(tab, "#overhead .gap + .gap", "width").is_near(2.66 * 48.46, 0.1)
}

test "a press on the view from above moves the actor there" {
  tab = open_steep_hall()
  tab.point_at(css("#overhead svg"), 300.0 - 2.0 * 48.46, 200.0)
  tab.pointer_down()
  tab.pointer_up()
  expect tab.value("Where the actor stands") == "200"
}

test "lamps that share a stand share a label" {
  tab = open_steep_hall()
  enter(tab, "Stands owned", "2")
  expect tab.texts(css("#overhead .tag")) == ["1", "2–3"]
}

test "lamps on one stand are drawn turned toward their marks" {
  tab = open_steep_hall()
  enter(tab, "Light a face needs", "149")
  enter(tab, "Stands owned", "1")

  // Straight up the picture is −90°, and the first lamp turns 31° to the left of that.
  expect tab.count(css("#overhead .aim + .lantern[transform*='rotate(-121.']")) == 1
}

test "every place is marked, and those without a stand are named" {
  tab = open_sample("Yeoville school", places: ["5.2", "4.5"])
  expect tab.count(css("#overhead .place")) == 2 and tab.count(css("#overhead .unused")) == 1
  expect tab.is_visible("Unused: 5.20 m") and tab.is_visible("Place with a stand")
  enter(tab, "Lamps owned", "0")
  expect tab.is_visible("Unused: 4.50 m, 5.20 m") and not tab.is_visible("Place with a stand")
}

test "a stand far to one side is in the picture with the whole stage" {
  // The 14 m from the stand to the stage's right end take up 500 units.
  tab = open_sample("Yeoville school", places: ["−5"])
  expect number(tab, "#overhead .place", "cx").is_near(50.0, 1e-6)
  expect bounds(tab, "#overhead [data-lamp='1'] .axis")[0] == 50
  expect number(tab, "#overhead .stage", "x").is_near(50.0 + 2500.0 / 14.0, 1e-6)
  expect number(tab, "#overhead .stage", "width").is_near(4500.0 / 14.0, 1e-6)
}

test "a press on the view from above moves the actor there when the stage is off center" {
  tab = open_steep_hall()
  add_places(tab, ["20"])

  // The 20 m take up the units from 50 to 550.
  tab.point_at(css("#overhead svg"), 100.0, 200.0)
  tab.pointer_down()
  tab.pointer_up()
  expect tab.value("Where the actor stands") == "200"
}
