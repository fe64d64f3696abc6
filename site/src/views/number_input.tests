import test_tabs { css, open_tab, role }
import ../helpers { enter, open_sample, saved_tour }

with test_tabs

test "a refused setting or listed place is put back, but a new place stays to be put right" {
  (field, shown) = each(("Stage width", "9.0"), ("Place 1", "3.00"), ("New place", "40"))
  tab = open_sample("Yeoville school", places: ["3"])
  enter(tab, field, "40")
  expect tab.value(field) == shown and tab.has_text(role(:alert), "“40” wasn’t used. ")
}

test "typing again takes a setting's complaint away, but not the one that the places share" {
  (field, complaints) = each(("Stage width", 0), ("Place 1", 1), ("New place", 1))
  tab = open_sample("Yeoville school", places: ["3"])
  enter(tab, field, "40")
  tab.type(field, "4")
  expect tab.count(role(:alert)) == complaints
}

test "leaving a field enters a setting or a listed place, but doesn't add a new place" {
  tab = open_sample("Yeoville school", places: ["3"])
  for field in ["Stage width", "New place", "Place 1"] {
    tab.type(field, "7")
    tab.click(css(".answer h2"))
  }

  hall = saved_tour(tab).venue().hall
  expect hall.stage_width == 700 and hall.places == [700] and tab.value("New place") == "7"
}

test "a place that's typed back as it was gives way to another tab's change, with no complaint" {
  (tab, other) = (open_sample("Yeoville school", places: ["3"]), open_tab("/"))
  tab.type("Place 1", "3.5")
  tab.type("Place 1", "3.00")
  enter(other, "Place 1", "6")
  tab.click(css(".answer h2"))
  expect tab.value("Place 1") == "6.00" and tab.count(role(:alert)) == 0
}

test "a blank place is refused without being quoted" {
  tab = open_sample("Yeoville school", places: ["3"])
  enter(tab, each("Place 1", "New place"), each("", " "))
  expect tab.texts(role(:alert)) == ["Enter a number of meters, from −5.00 m to 29.00 m."]
}

test "a phone's keypad is asked for by the settings, and not by the places, which may need a minus" {
  tab = open_sample("Yeoville school", places: ["3"])
  expect tab.attribute("Stage width", "inputmode") == "decimal"
  expect tab.attribute("Lamps owned", "inputmode") == "numeric"
  expect tab.attribute(each("Place 1", "New place"), "inputmode") is none
}
