import test_tabs { css, open_tab }
import ../helpers {
  choose, column, enter, lines, open_sample, open_steep_hall, open_steep_hall_with_two_lamps,
  saved_tour, verdict,
}
import ../read_back { expect_dark_as_rigged }

with test_tabs

test "lamps on their own stands point straight ahead" {
  tab = open_steep_hall()
  expect lines(tab) == [
    "Lamp 1 | 1 | 1.33 m | 1.33 m | 37° down | straight ahead | 0.00–2.67 m",
    "Lamp 2 | 2 | 4.00 m | 4.00 m | 37° down | straight ahead | 2.66–5.34 m",
    "Lamp 3 | 3 | 6.67 m | 6.67 m | 37° down | straight ahead | 5.33–8.00 m",
  ]
  expect tab.has_text(
    css(".sheet header"),
    "stands 3.00 m from the stage, with the lamps 5.00 m high. Aim at someone who stands 1.00 m behind",
  )
}

test "lamps on one stand fan out" {
  // The stage takes up 77.3°, so the outer lamps aim 25.8° aside, or 2.41 m. That's a turn of
  // atan(2.41 / 4), and a tilt of asin(3 / 5.55). Their beams begin 5 m × tan 10.8° from the
  // middle. The ends get 149.6 lux.
  tab = open_steep_hall()
  enter(tab, "Light a face needs", "149")
  enter(tab, "Stands owned", "1")
  expect lines(tab) == [
    "Lamp 1 | 1 | 4.00 m | 1.59 m | 33° down | 31° left | 0.00–3.05 m",
    "Lamp 2 | 1 | 4.00 m | 4.00 m | 37° down | straight ahead | 2.66–5.34 m",
    "Lamp 3 | 1 | 4.00 m | 6.41 m | 33° down | 31° right | 4.95–8.00 m",
  ]
  expect tab.texts(css(".amount")) == ["2.68 m", "Centered", "≤ 37° down", "1,500 W"]
}

test "a circuit that carries no lamp leaves the sheet empty" {
  tab = open_steep_hall()
  enter(tab, "Circuit limit", "2")
  expect tab.is_visible("There are no lamps to put up.")
}

test "the printout has the plan and its dark stretches, but not the form" {
  tab = open_steep_hall_with_two_lamps()
  expect tab.is_visible("Stage width") and tab.is_visible("From the audience")
  tab.set_printing(true)
  expect tab.is_visible("Rigging sheet") and tab.is_visible("3.34–4.66 m, no beam")
  expect not tab.is_visible("Stage width") and not tab.is_visible("From the audience")
}

test "a covered stage has no gap when it's rigged to the sheet's figures" {
  // Equal shares are 2.325 m, and the patches 2.329 m, but whole centimeters leave seams.
  tab = open_sample("Orlando community center")
  enter(tab, "Stage width", "9.3")
  expect verdict(tab)[0] == "4 lamps cover the stage" and tab.count(css(".gaps li")) == 0
  expect_dark_as_rigged(tab, saved_tour(tab).setup())
}

test "the sheet gives an offered beam angle with what else the plan rests on, on screen and on paper" {
  tab = open_sample("Orlando community center")
  tab.click("35° beams")
  basis =
    "This plan is for a stage 12.00 m wide, faces 1.50 m above it, and lamps of 35° and 5,000 lm."
  expect tab.is_visible(basis) and tab.is_visible("Undo")
  tab.set_printing(true)
  expect tab.is_visible(basis) and not tab.is_visible("Undo")
}

test "the sample halls' stands are at equal shares" {
  tab = open_tab("/")
  expect column(tab, :stand_at) == ["1.13 m", "3.38 m", "5.63 m", "7.88 m"]
  choose(tab, "Melville church")
  expect column(tab, :stand_at) == ["1.08 m", "3.25 m", "5.42 m"]
}

test "with two lamps per stand, Orlando's four go on two stands" {
  tab = open_sample("Yeoville school", typed: [("Lamps per stand", "2")])
  choose(tab, "Orlando community center")
  expect verdict(tab)
    == ["1.72 m of the stage stays dark", "Covering it takes 5 lamps, but you own only 4."]
  expect column(tab, :stand_at) == ["3.00 m", "3.00 m", "9.00 m", "9.00 m"]
  tab.set_printing(true)
  expect tab.is_visible("Hang no more than 2 lamps on a stand.")
}
