import test_tabs { BrowserTab, css, open_blank_tab, open_tab, role }
import ../helpers { add_places, choose, enter, saved_tour, verdict }

with test_tabs

fn shown(tab: BrowserTab) -> List<Text> {
  List.filled_by(tab.count(css("div.place")), index => tab.value("Place {index + 1}"))
}

test "places are added, changed and removed" {
  tab = open_tab("/")
  add_places(tab, ["10", "-1", "4,5"])
  expect shown(tab) == ["10.00", "−1.00", "4.50"] and tab.value("New place") == ""
  enter(tab, "Place 2", "−0.5")
  enter(tab, "Place 3", "4.5")
  expect tab.is_focused("Place 3") and tab.count(role(:alert)) == 0
  tab.click("Remove place 1")
  expect shown(tab) == ["−0.50", "4.50"] and saved_tour(tab).venue().hall.places == [-50, 450]
}

test "a place that can't be used is refused with a reason, and changes nothing" {
  tab = open_tab("/")
  add_places(tab, ["4.5", "5.2"])
  before = saved_tour(tab)
  field = each("New place", "Place 2")
  for (typed, reason) in [
    ("4.5", "That place is already listed."),
    ("29.01", "Places run from −5.00 m to 29.00 m."),
    ("−5.01", "Places run from −5.00 m to 29.00 m."),
    ("aisle", "Enter a number of meters, from −5.00 m to 29.00 m."),
  ] {
    enter(tab, field, typed)
    expect tab.texts(role(:alert)) == ["“{typed}” wasn’t used. {reason}"]
    expect saved_tour(tab) == before and shown(tab) == ["4.50", "5.20"]
  }

  add_places(tab, ["−5", "29", "0", "9"])
  expect tab.count(role(:alert)) == 0 and verdict(tab)[0].ends_with("cover the stage")
  add_places(tab, ["7"])
  expect tab.texts(role(:alert)) == ["“7” wasn’t used. A hall can have only 6 places."]
  expect shown(tab) == ["4.50", "5.20", "−5.00", "29.00", "0.00", "9.00"]
  enter(tab, "Place 6", "7")
  expect shown(tab)[5] == "7.00" and tab.count(role(:alert)) == 0
}

test "places are saved with their hall, stay put, and aren't copied to a new one" {
  tab = open_tab("/")
  add_places(tab, ["−1", "10"])
  enter(tab, "Lamps per stand", "2")
  tab.reload()
  expect shown(tab) == ["−1.00", "10.00"] and tab.value("Lamps per stand") == "2"
  choose(tab, "Orlando community center")
  expect shown(tab).is_empty()
  choose(tab, "Yeoville school")
  enter(tab, "Stage width", "8")
  expect shown(tab) == ["−1.00", "10.00"]
  tab.click("Remove this hall")
  expect shown(tab).is_empty()
  tab.click("Undo")
  expect shown(tab) == ["−1.00", "10.00"]
  tab.click("Add a hall")
  enter(tab, "Name", "Alex library")
  expect shown(tab).is_empty() and tab.value("Stage width") == "8.0"
  expect saved_tour(tab).venues.map(venue => Int(venue.hall.places.size)) == [2, 0, 0, 0]
}

test "the samples and a tour from before there were places have none, and four lamps per stand" {
  tab = open_blank_tab()
  if each(true, false) {
    tab.store(
      :local,
      "tour",
      `{"company": {"lamps": 4, "stands": 4, "beam_angle": 30, "lumens": 5000, "watts": 500,`
        + ` "face_height": 150, "lux_needed": 150}, "current": 0, "venues": [{"name": "Old",`
        + ` "hall": {"stage_width": 900, "stand_height": 330, "distance": 400, "amps": 16,`
        + ` "stage_height": 50, "actors_depth": 120, "wall_gap": 250}, "shortage": "spread"}]}`,
    )
  }

  tab.visit("/")
  expect shown(tab).is_empty() and tab.value("Lamps per stand") == "4"
  expect verdict(tab)[0] == "4 lamps cover the stage"
  enter(tab, "Brightness", "100")
  expect verdict(tab)[1] == "On 4 stands, even 16 lamps wouldn’t cover it from here."
  expect saved_tour(tab).venues.all(venue => venue.hall.places.is_empty())
  expect tab.texts(css(".hall .name"))[0] == saved_tour(tab).venue().name
}

test "two tabs that edit the places at once keep each other's changes" {
  (first, second) = (open_tab("/"), open_tab("/"))
  first.type("New place", "3")
  add_places(second, ["1", "3", "5"])
  first.press("enter")
  expect first.has_text(role(:alert), "already listed")

  first.type("Place 2", "3.5")
  enter(second, "Place 3", "6")
  first.press("enter")
  expect shown(second) == ["1.00", "3.50", "6.00"]

  // What was typed for 3.50 m mustn't go to the place that moves up into its row.
  first.type("Place 2", "4")
  second.click("Remove place 1")
  first.press("enter")
  expect shown(second) == ["4.00", "6.00"] and shown(first) == shown(second)

  first.type("Place 1", "2")
  second.click("Remove place 1")
  first.press("enter")
  expect shown(first) == ["6.00"] and first.has_text(role(:alert), "removed in another tab")
}

test "a place that's still being typed doesn't go to the next hall" {
  tab = open_tab("/")
  add_places(tab, ["3"])
  tab.type("New place", "7")
  tab.type("Place 1", "4")
  choose(tab, "Melville church")
  expect shown(tab).is_empty() and tab.value("New place") == ""
  expect saved_tour(tab).venues[0].hall.places == [400]
}
