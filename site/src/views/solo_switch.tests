import test_tabs { BrowserTab, css, open_tab }
import ../helpers {
  add_hall, caption, choose, column, enter, figure, lines, note, number, open_sample, open_saved,
  saved_tour, verdict,
}

with test_tabs

fn why_no_solo(tab: BrowserTab) -> Text { tab.texts(css(".solo p")).join("") }

test "Melville's solo lamp is last on the sheet, and counts in all but the headline" {
  tab = open_sample("Melville church")
  before = lines(tab)
  expect tab.is_visible("314 lux to 642 lux")
  tab.click("Solo lamp")
  expect verdict(tab)
    == ["3 lamps cover the stage", "Every face on the actors’ line gets at least 314 lux."]
  expect lines(tab)
    == before + ["Solo | 2 | 3.25 m | 3.25 m | 45° down | straight ahead | 2.11–4.39 m"]
  expect figure(tab, :load) == "2,000 W" and tab.is_visible("4 lamps on 3 stands")
  expect tab.is_visible("4 ovals on the floor") and tab.is_visible("314 lux to 1,285 lux")
  expect why_no_solo(tab) == ""
  tab.set_printing(true)
  expect tab.is_visible(css(".sheet td", text: "Solo")) and not tab.is_visible("Solo lamp")
}

test "the center that the solo lamp aims at is rounded up to a whole centimeter" {
  tab = open_sample("Melville church")
  enter(tab, "Stage width", "6.51")
  tab.click("Solo lamp")
  expect lines(tab)[3].starts_with("Solo | 2 | 3.26 m | 3.26 m |")
}

test "the solo lamp is turned to the center from the left of two stands" {
  tab = open_sample("Yeoville school", typed: [("Stage width", "5")])
  expect tab.is_visible("At 2.50 m a face gets 600 lux: well lit.")
  tab.click("Solo lamp")
  expect verdict(tab)[0] == "2 lamps cover the stage"
  expect column(tab, :stand_at) == ["1.25 m", "3.75 m", "1.25 m"]
  expect lines(tab)[2] == "Solo | 1 | 1.25 m | 2.50 m | 14° down | 14° right | 1.07–4.12 m"
  expect tab.is_visible("At 2.50 m a face gets 1,110 lux: well lit.")
  expect note(tab, :aim) == "turned as on the sheet, at the faces"
}

test "the solo lamp joins a fan at a place, and turns none of it" {
  // The page rounds 492.97 and 985.94 lux down.
  tab = open_sample("Yeoville school", places: ["3"])
  expect tab.is_visible("At 4.50 m a face gets 492 lux: well lit.")
  tab.click("Solo lamp")
  expect verdict(tab)[0] == "3 lamps cover the stage"
  expect column(tab, :aim_at) == ["1.64 m", "4.51 m", "8.51 m", "4.50 m"]
  expect lines(tab)[3].starts_with("Solo | 1 | 3.00 m | 4.50 m | 14° down | 16° right |")
  expect tab.is_visible("At 4.50 m a face gets 985 lux: well lit.")
}

test "the least light that's promised includes the solo lamp's" {
  // Twice 373.44 lux is rounded down.
  tab = open_sample("Yeoville school", typed: [("Stage width", "2")])
  expect verdict(tab)[1].ends_with("at least 373 lux.")
  tab.click("Solo lamp")
  expect verdict(tab)
    == ["1 lamp covers the stage", "Every face on the actors’ line gets at least 746 lux."]
  expect tab.is_visible("2 lamps on 1 stand") and note(tab, :aim) == "straight ahead, at the faces"
}

test "a fan is still a fan with the solo lamp" {
  tab = open_sample("Yeoville school", typed: [("Stands owned", "1")])
  tab.click("Solo lamp")
  expect tab.is_visible("4 lamps on 1 stand") and note(tab, :aim) == "fanned out, at the faces"
}

test "the pictures mark the solo lamp's stand, and a caption names it" {
  tab = open_sample("Melville church")
  tab.click("Solo lamp")
  expect tab.texts(css("#overhead .tag")) == ["1", "2", "3"]
  expect number(tab, ".solo-tag", "x") == number(tab, ".tag:nth-child(2 of .tag)", "x")
  expect caption(tab, "#side") == "The solo lamp’s shadow ends on the floor"
  tab.type("Where the actor stands", "540")
  expect caption(tab, "#side") == "Lamp 3’s shadow ends on the floor"

  choose(tab, "Yeoville school")
  enter(tab, "Stage width", "5")
  tab.click("Solo lamp")
  expect tab.texts(css("#overhead .tag")) == ["1", "2"]
  expect number(tab, ".solo-tag", "x") == number(tab, ".tag:nth-child(1 of .tag)", "x")
  expect caption(tab, "#side").starts_with("The solo lamp’s shadow reaches ")
}

test "the solo switch stays on in a dark hall, and its lamp goes up once that's covered" {
  tab = open_sample("Orlando community center")
  rest = css(".verdict, .sheet, .hall")
  before = tab.texts(rest)
  expect why_no_solo(tab) == ""
  tab.click("Solo lamp")
  expect tab.is_checked("Solo lamp") and tab.texts(rest) == before
  expect verdict(tab)[0] == "1.42 m of the stage stays dark"
  expect why_no_solo(tab) == "No solo lamp goes up. The stage has to be covered first."
  enter(tab, "Stage width", "6")
  expect verdict(tab)[0] == "3 lamps cover the stage" and why_no_solo(tab) == ""
  expect lines(tab)[3].starts_with("Solo | 2 | 3.00 m | 3.00 m | 23° down |")
}

test "no solo lamp goes up past a limit, and the line names each one that's in the way" {
  (owned, amps, per_stand, why) = each(
    ("4", "16", "4", "It would make 5 lamps, but you own only 4."),
    ("5", "10", "4", "It would make 5 lamps, but the 10 A circuit carries only 4."),
    ("5", "16", "1", "Stand 2, the nearest to the center, is at its limit of 1 lamp."),
    (
      "4",
      "10",
      "1",
      "It would make 5 lamps, but you own only 4 and the 10 A circuit carries only 4. "
        + "Stand 2, the nearest to the center, is at its limit of 1 lamp.",
    ),
  )

  tab = open_sample("Yeoville school", typed: [
    ("Lamps owned", owned),
    ("Circuit limit", amps),
    ("Lamps per stand", per_stand),
  ])
  before = tab.texts(css("main, .hall"))
  tab.click("Solo lamp")
  expect tab.is_checked("Solo lamp") and tab.texts(css("main, .hall")) == before
  expect why_no_solo(tab) == "No solo lamp goes up. {why}"
}

test "the solo switch is saved with its hall, comes back with Undo, and is off in a new hall" {
  tab = open_sample("Melville church")
  tab.click("Solo lamp")
  tab.reload()
  for name in ["Yeoville school", "Orlando community center", "Melville church"] {
    choose(tab, name)
    expect tab.is_checked("Solo lamp") == (name == "Melville church")
  }

  tab.click("Remove this hall")
  expect not tab.is_checked("Solo lamp")
  tab.click("Undo")
  expect tab.is_checked("Solo lamp") and lines(tab).size == 4
  add_hall(tab, "Alex library")
  expect not tab.is_checked("Solo lamp") and lines(tab).size == 3
  choose(tab, "Melville church")
  tab.click("Solo lamp")
  expect lines(tab).all(line => line.starts_with("Lamp")) and figure(tab, :load) == "1,500 W"
}

test "two tabs keep each other's solo switch and measurements" {
  (first, second) = (open_tab("/"), open_tab("/"))
  first.type("Stage width", "5")
  second.click("Solo lamp")
  first.press("enter")
  expect first.is_checked("Solo lamp") and lines(second)[2].starts_with("Solo | 1 | 1.25 m")
}

test "a tour from before there was a solo lamp opens as it was, with the switch off" {
  tab = open_saved(
    `{"company": {"lamps": 4, "stands": 4, "lamps_per_stand": 4, "beam_angle": 30, "lumens": 5000,`
      + ` "watts": 500, "face_height": 150, "lux_needed": 150}, "current": 0, "venues": [`
      + `{"name": "Aisle", "hall": {"stage_width": 900, "stand_height": 330, "distance": 400,`
      + ` "amps": 16, "stage_height": 50, "actors_depth": 120, "wall_gap": 250, "places": [300]},`
      + ` "shortage": "spread", "id": null},`
      + `{"name": "Wide", "hall": {"stage_width": 1200, "stand_height": 400, "distance": 250,`
      + ` "amps": 16, "stage_height": 80, "actors_depth": 150, "wall_gap": 300, "places": []},`
      + ` "shortage": "huddle", "id": "a"}]}`
  )

  expect tab.value("Place 1") == "3.00" and not tab.is_checked("Solo lamp")
  expect column(tab, :aim_at) == ["1.64 m", "4.51 m", "8.51 m"]
  choose(tab, "Wide")
  expect tab.value("Stage width") == "12.0" and verdict(tab)[0] == "0.66 m of the stage stays dark"
  expect saved_tour(tab).venues.map(venue => venue.wants_solo) == [false, false]
}
