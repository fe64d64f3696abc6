import test_tabs { BrowserTab, css, open_tab, role }
import ../helpers {
  add_hall, add_places, choose, column, enter, figure, hall_names, lines, note, open_sample,
  open_saved, saved_tour, verdict,
}
import ../read_back { expect_dark_as_rigged }

with test_tabs

fn shown(tab: BrowserTab) -> List<Text> {
  List.filled_by(tab.count(css("div.place")), index => tab.value("Place {index + 1}"))
}

test "places are added, changed and removed" {
  tab = open_tab("/")
  add_places(tab, ["10", "-1", "4,5"])
  expect shown(tab) == ["10.00", "−1.00", "4.50"] and tab.value("New place") == ""
  enter(tab, "Place 2", "−0.5")
  enter(tab, "Place 3", "4.5")
  expect tab.is_focused("Place 3") and tab.count(role(:alert)) == 0
  tab.click("Remove place 1")
  expect shown(tab) == ["−0.50", "4.50"] and saved_tour(tab).venue().hall.places == [-50, 450]
}

test "a place that can't be used is refused with a reason, and changes nothing" {
  tab = open_tab("/")
  add_places(tab, ["4.5", "5.2"])
  before = saved_tour(tab)
  field = each("New place", "Place 2")
  for (typed, reason) in [
    ("4.5", "That place is already listed."),
    ("29.01", "Places run from −5.00 m to 29.00 m."),
    ("−5.01", "Places run from −5.00 m to 29.00 m."),
    ("aisle", "Enter a number of meters, from −5.00 m to 29.00 m."),
  ] {
    enter(tab, field, typed)
    expect tab.texts(role(:alert)) == ["“{typed}” wasn’t used. {reason}"]
    expect saved_tour(tab) == before and shown(tab) == ["4.50", "5.20"]
  }

  add_places(tab, ["−5", "29", "0", "9"])
  expect tab.count(role(:alert)) == 0 and verdict(tab)[0].ends_with("cover the stage")
  add_places(tab, ["7"])
  expect tab.texts(role(:alert)) == ["“7” wasn’t used. A hall can have only 6 places."]
  expect shown(tab) == ["4.50", "5.20", "−5.00", "29.00", "0.00", "9.00"]
  enter(tab, "Place 6", "7")
  expect shown(tab)[5] == "7.00" and tab.count(role(:alert)) == 0
}

test "places are saved with their hall, stay put, and aren't copied to a new one" {
  tab = open_tab("/")
  add_places(tab, ["−1", "10"])
  enter(tab, "Lamps per stand", "2")
  tab.reload()
  expect shown(tab) == ["−1.00", "10.00"] and tab.value("Lamps per stand") == "2"
  choose(tab, "Orlando community center")
  expect shown(tab).is_empty()
  choose(tab, "Yeoville school")
  enter(tab, "Stage width", "8")
  expect shown(tab) == ["−1.00", "10.00"]
  tab.click("Remove this hall")
  expect shown(tab).is_empty()
  tab.click("Undo")
  expect shown(tab) == ["−1.00", "10.00"]
  add_hall(tab, "Alex library")
  expect shown(tab).is_empty() and tab.value("Stage width") == "8.0"
  expect saved_tour(tab).venues.map(venue => Int(venue.hall.places.size)) == [2, 0, 0, 0]
}

test "the samples and a tour from before there were places have none, and four lamps per stand" {
  tab = if each(true, false) {
    open_saved(
      `{"company": {"lamps": 4, "stands": 4, "beam_angle": 30, "lumens": 5000, "watts": 500,`
        + ` "face_height": 150, "lux_needed": 150}, "current": 0, "venues": [{"name": "Old",`
        + ` "hall": {"stage_width": 900, "stand_height": 330, "distance": 400, "amps": 16,`
        + ` "stage_height": 50, "actors_depth": 120, "wall_gap": 250}, "shortage": "spread"}]}`
    )
  } else {
    open_tab("/")
  }

  expect shown(tab).is_empty() and tab.value("Lamps per stand") == "4"
  expect verdict(tab)[0] == "4 lamps cover the stage"
  enter(tab, "Brightness", "100")
  expect verdict(tab)[1] == "On 4 stands, even 16 lamps wouldn’t cover it from here."
  expect saved_tour(tab).venues.all(venue => venue.hall.places.is_empty())
  expect hall_names(tab)[0] == saved_tour(tab).venue().name
}

test "two tabs that edit the places at once keep each other's changes" {
  (first, second) = (open_tab("/"), open_tab("/"))
  first.type("New place", "3")
  add_places(second, ["1", "3", "5"])
  first.press("enter")
  expect first.has_text(role(:alert), "already listed")

  first.type("Place 2", "3.5")
  enter(second, "Place 3", "6")
  first.press("enter")
  expect shown(second) == ["1.00", "3.50", "6.00"]

  // What was typed for 3.50 m mustn't go to the place that moves up into its row.
  first.type("Place 2", "4")
  second.click("Remove place 1")
  first.press("enter")
  expect shown(second) == ["4.00", "6.00"] and shown(first) == shown(second)

  first.type("Place 1", "2")
  second.click("Remove place 1")
  first.press("enter")
  expect shown(first) == ["6.00"] and first.has_text(role(:alert), "removed in another tab")
}

test "a place that's still being typed doesn't go to the next hall" {
  tab = open_tab("/")
  add_places(tab, ["3"])
  tab.type("New place", "7")
  tab.type("Place 1", "4")
  choose(tab, "Melville church")
  expect shown(tab).is_empty() and tab.value("New place") == ""
  expect saved_tour(tab).venues[0].hall.places == [400]
}

const anywhere = "Your lamps would cover it if the stands could go anywhere."

fn expect_covered(tab: BrowserTab) {
  expect verdict(tab)[0].ends_with("cover the stage") and tab.count(css(".gaps li")) == 0
  expect_dark_as_rigged(tab, saved_tour(tab).setup())
}

test "stands at the side walls and in the aisle are turned, and the sheet explains the minus" {
  tab = open_sample("Yeoville school", places: ["−1", "4.5", "10"])
  expect_covered(tab)
  expect verdict(tab)[0] == "3 lamps cover the stage"
  expect column(tab, :stand_at) == ["−1.00 m", "4.50 m", "10.00 m"]
  expect column(tab, :turn)[0].ends_with("° right") and column(tab, :turn)[2].ends_with("° left")
  expect note(tab, :aim) == "turned as on the sheet, at the faces"
  tab.set_printing(true)
  expect tab.is_visible(
    "Set the stands 4.00 m from the stage, with the lamps 3.30 m high. Aim at someone who stands "
      + "1.20 m behind the front edge. Measure across from the stage’s left end, as the audience "
      + "sees it. A minus means left of that end."
  )
}

test "the side walls alone cover Yeoville, but not with one lamp per stand" {
  tab = open_sample("Yeoville school", places: ["−1", "10"])
  expect_covered(tab)
  expect note(tab, :spacing).ends_with(" on 2 stands")
  enter(tab, "Lamps per stand", "1")
  tab.click(each("Spread evenly", "Light the middle"))
  expect verdict(tab)[1] == "On 2 stands, even 2 lamps wouldn’t cover it from here. {anywhere}"
  expect tab.texts(css(".hall.short .name")).has("Yeoville school")
}

test "an offered change keeps to the places and the limit" {
  tab = open_sample("Yeoville school", places: ["2", "7"])
  enter(tab, "Lamps per stand", "1")
  enter(tab, "Brightness", "8000")
  offered = tab.texts(css(".remedies button"))
  expect offered.size == 2
  tab.click(offered[each(0, 1)])
  expect_covered(tab)
  expect column(tab, :stand_at) == ["2.00 m", "7.00 m"] and tab.value("Lamps per stand") == "1"
}

test "the side walls cover Orlando, where equal shares don't" {
  tab = open_sample("Orlando community center")
  add_places(tab, ["−1", "13"])
  expect_covered(tab)
  expect verdict(tab)[0] == "4 lamps cover the stage" and tab.count(css(".hall.short")) == 0
  tab.click("Remove place 2")
  tab.click("Remove place 1")
  expect verdict(tab)[0] == "1.42 m of the stage stays dark"
}

test "one place off center covers Yeoville, but not from far to one side" {
  tab = open_sample("Yeoville school", places: ["3"])
  expect_covered(tab)
  expect tab.is_visible("3 lamps on 1 stand") and figure(tab, :spacing) == "At 3.00 m"
  enter(tab, "Place 1", "−5")
  tab.click(each("Spread evenly", "Light the middle"))
  said = verdict(tab)[1]
  expect said.starts_with("On 1 stand, even 4 lamps wouldn’t cover it from here.")
  expect said.ends_with(anywhere) and not said.contains("cover it on")
  expect_dark_as_rigged(tab, saved_tour(tab).setup())
}

test "two places that are under a meter apart take one stand" {
  tab = open_sample("Yeoville school", places: ["4.5", "5.2"])
  expect_covered(tab)
  expect tab.is_visible("3 lamps on 1 stand") and figure(tab, :spacing) == "Centered"
  enter(tab, "Brightness", "100")
  expect verdict(tab)[1] == "On 1 stand, even 4 lamps wouldn’t cover it from here."
}

test "more stands are named if the places take them, and the places are blamed last" {
  tab = open_sample("Yeoville school", places: ["−2.5", "11.5"])
  enter(tab, "Stands owned", "1")
  expect verdict(tab)[1].ends_with(". Your lamps would cover it on 2 stands. {anywhere}")
}

test "one lamp at a place counts when it only just covers the stage" {
  tab = open_sample(
    "Melville church",
    typed: [("Stage width", "2.1"), ("Lamps owned", "1")],
    places: ["1.05"],
  )
  enter(tab, "Brightness", "2300")
  expect verdict(tab)
    == ["1 lamp covers the stage", "Every face on the actors’ line gets at least 150 lux."]
  expect column(tab, :stand_at) == ["1.05 m"] and column(tab, :turn) == ["straight ahead"]
  enter(tab, "Brightness", "2200")
  expect verdict(tab)[0] == "0.08 m of the stage stays dark" and lines(tab).size == 1
}

test "two lamps at a place cover the stage if they give a face just the light that it needs" {
  typed: List<(Str, Str)> = [
    ("Stage width", "5"), ("Lamps owned", "2"), ("Light a face needs", "262"),
  ]
  tab = open_sample("Orlando community center", typed: typed, places: ["2.5"])
  expect verdict(tab)
    == ["2 lamps cover the stage", "Every face on the actors’ line gets at least 262 lux."]
  expect_covered(tab)
}

test "three lamps at the stage's two ends count when they only just cover it" {
  typed: List<(Str, Str)> = [("Stage width", "7.2"), ("Lamps owned", "3"), ("Brightness", "3700")]
  tab = open_sample("Yeoville school", typed: typed, places: ["0", "7.2"])
  expect verdict(tab)[0] == "3 lamps cover the stage"
  expect_covered(tab)
}

test "four lamps on one stand cover a wide stage, with the outer two aimed at its very ends" {
  typed: List<(Str, Str)> = [
    ("Stage width", "8"), ("Stand height", "2.9"), ("Distance to the stage", "3"),
    ("Front edge to actors", "1"), ("Beam angle", "45"),
  ]

  tab = open_sample("Yeoville school", typed: typed, places: ["4"])
  for lumens in ["3500", "4000", "4300"] {
    enter(tab, "Brightness", lumens)
    expect verdict(tab)[0] == "4 lamps cover the stage"
    expect column(tab, :stand_at) == ["4.00 m", "4.00 m", "4.00 m", "4.00 m"]
    expect_covered(tab)
  }
}
