import test_tabs { BrowserTab, css, open_tab, role, wait }
import ../helpers {
  add_hall, add_places, choose, enter, notices, open_form_on_phone, open_sample, saved_tour,
  verdict,
}
import ../rules/setting { Setting }

with test_tabs

const kept_16_amps = "“7.5” wasn’t used for Circuit limit in Yeoville school. It’s still 16 A."

test "a circuit limit that's refused as another hall opens gets a notice for ten seconds" {
  tab = open_tab("/")
  tab.type("Circuit limit", "7.5")
  choose(tab, "Orlando community center")
  expect tab.value("Stage width") == "12.0" and notices(tab) == [kept_16_amps]
  expect saved_tour(tab).venues.map(venue => Int(venue.hall.amps)) == [16, 16, 10]
  wait(10s)
  expect notices(tab) == [kept_16_amps]
}

test "a circuit limit that's refused as a phone's form is hidden gets a notice" {
  tab = open_form_on_phone("Yeoville school")
  tab.type("Circuit limit", "7,5")
  tab.tap("Hide measurements")
  expect notices(tab) == [kept_16_amps.replace("7.5", "7,5")]
}

test "a circuit limit that's accepted as a phone's form is hidden gets no notice" {
  tab = open_form_on_phone("Yeoville school")
  tab.type("Circuit limit", "7")
  tab.tap("Hide measurements")
  expect notices(tab).is_empty() and verdict(tab)[0] == "3 lamps cover the stage"
  expect tab.is_visible("1,500 W")
}

test "a field that's left blank as another hall opens gets a notice that calls it a blank" {
  tab = open_tab("/")
  tab.type("Stage width", " ")
  choose(tab, "Orlando community center")
  expect notices(tab)
    == ["A blank wasn’t used for Stage width in Yeoville school. It’s still 9.00 m."]
}

test "a refused place's notice names its hall, and that of a setting for every hall names none" {
  tab = open_sample("Yeoville school", places: ["3"])
  tab.type("Place 1", "40")
  choose(tab, "Orlando community center")
  expect notices(tab) == ["“40” wasn’t used for Place 1 in Yeoville school. It’s still 3.00 m."]
  tab.type("Brightness", "99")
  choose(tab, "Yeoville school")
  expect notices(tab).has("“99” wasn’t used for Brightness. It’s still 5,000 lm.")
  expect tab.value("Place 1") == "3.00" and tab.value("Brightness") == "5000"
}

test "every setting's notice gives its field, its hall if it has one, and what still counts" {
  set_time_limit(5m)
  tab = open_tab("/")
  in_hall = " in Yeoville school"
  fields: List<(Str, Str, Str)> = [
    ("Stage width", in_hall, "9.00 m"),
    ("Stand height", in_hall, "3.30 m"),
    ("Distance to the stage", in_hall, "4.00 m"),
    ("Circuit limit", in_hall, "16 A"),
    ("Stage height", in_hall, "0.50 m"),
    ("Front edge to actors", in_hall, "1.20 m"),
    ("Actors to back wall", in_hall, "2.50 m"),
    ("Lamps owned", "", "4"),
    ("Stands owned", "", "4"),
    ("Lamps per stand", "", "4"),
    ("Beam angle", "", "30°"),
    ("Brightness", "", "5,000 lm"),
    ("Power per lamp", "", "500 W"),
    ("Face height", "", "1.50 m"),
    ("Light a face needs", "", "150 lux"),
  ]

  expect fields.size == Setting.all.size
  for (label, hall, kept) in fields {
    tab.type(label, "-1")
    choose(tab, "Melville church")
    expect notices(tab) == ["“-1” wasn’t used for {label}{hall}. It’s still {kept}."]
    tab.click("Dismiss")
    choose(tab, "Yeoville school")
  }
}

type Leaving =
  | open_another
  | add_a_hall
  | remove_the_hall
  | hide_the_form
  | scroll_away
  | remove_a_place
  | go_to_next_field

fn leave(tab: BrowserTab, way: Leaving) {
  match way {
    :open_another => choose(tab, "Orlando community center")
    :add_a_hall => add_hall(tab, "Alex library")
    :remove_the_hall => tab.click("Remove this hall")
    :hide_the_form => tab.click("Hide measurements")
    :scroll_away => {
      tab.scroll_by(css(".groups"), 0.0, 2000.0)
      tab.click(css(".answer h2"))
    }
    :remove_a_place => tab.press_in("Remove place 2", "enter")
    :go_to_next_field => tab.press("tab")
  }
}

// Whether the form quotes it, in the part that's scrolled into sight.
fn is_quoted_in_form(tab: BrowserTab, typed: Str) -> Bool {
  if not tab.texts(role(:alert)).any(text => text.contains(typed)) { return false }
  (message, form) = (tab.bounding_box(role(:alert)), tab.bounding_box(css(".groups")))
  form.y <= message.y and message.y + message.height <= form.y + form.height + 1.0
}

test "however a refused number's field is left, the refusal is in sight" {
  set_time_limit(5m)
  (field, way) = (each("Circuit limit", "Place 1"), each(Leaving.all))
  tab = open_form_on_phone("Yeoville school")
  add_places(tab, ["3", "6"])
  tab.type(field, "77.5")
  leave(tab, way)
  expect notices(tab).any(text => text.contains("“77.5” wasn’t used for {field} in Yeoville"))
    or (way is :remove_a_place | :go_to_next_field and is_quoted_in_form(tab, "“77.5”"))
}

test "a refusal that stays in sight gets no notice, and nor does one that has been put right" {
  tab = open_sample("Yeoville school", places: ["3"])
  (field, wrong) = each(("Circuit limit", "7.5"), ("Place 1", "40"), ("New place", "40"))
  enter(tab, field, wrong)
  expect is_quoted_in_form(tab, wrong) and notices(tab).is_empty()
  enter(tab, field, "7")
  choose(tab, "Melville church")
  expect notices(tab).is_empty()
}

test "a new place that was typed and never added gets a notice" {
  tab = open_tab("/")
  tab.type("New place", "7")
  choose(tab, "Melville church")
  expect notices(tab) == ["“7” wasn’t used for New place in Yeoville school."]
}

test "a place that's removed isn't said to count still" {
  tab = open_sample("Yeoville school", places: ["3"])
  tab.type("Place 1", "40")
  tab.click("Remove place 1")
  expect notices(tab).is_empty() and saved_tour(tab).venue().hall.places.is_empty()
}

test "putting a refused number right doesn't move a button from under the next click" {
  tab = open_tab("/")
  tab.type("New place", "3")
  enter(tab, "Circuit limit", "7.5")
  tab.type("Circuit limit", "7")
  tab.click("Add place")
  expect saved_tour(tab).venue().hall.amps == 7 and saved_tour(tab).venue().hall.places == [300]
}
