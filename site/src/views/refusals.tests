import test_tabs { BrowserTab, css, open_tab, wait }
import ../helpers { choose, open_form_on_phone, open_yeoville_at, saved_tour, verdict }

with test_tabs

fn notices(tab: BrowserTab) -> List<Text> {
  tab.texts(css(".toast")).map(text => text.replace(" ×", ""))
}

const kept_16_amps = "“7.5” wasn’t used for Circuit limit in Yeoville school. It’s still 16 A."

test "a circuit limit that's refused as another hall opens gets a notice for ten seconds" {
  tab = open_tab("/")
  tab.type("Circuit limit", "7.5")
  choose(tab, "Orlando community center")
  expect tab.value("Stage width") == "12.0" and notices(tab) == [kept_16_amps]
  expect saved_tour(tab).venues.map(venue => Int(venue.hall.amps)) == [16, 16, 10]
  wait(10s)
  expect notices(tab) == [kept_16_amps]
}

test "so does one that's refused as a phone's form is hidden" {
  tab = open_form_on_phone("Yeoville school")
  tab.type("Circuit limit", "7,5")
  tab.tap("Hide measurements")
  expect notices(tab) == [kept_16_amps.replace("7.5", "7,5")]
}

test "one that's taken gets none" {
  tab = open_form_on_phone("Yeoville school")
  tab.type("Circuit limit", "7")
  tab.tap("Hide measurements")
  expect notices(tab).is_empty() and verdict(tab)[0] == "3 lamps cover the stage"
  expect tab.is_visible("1,500 W")
}

test "a listed place gets a notice too, and a number that's every hall's names none" {
  tab = open_yeoville_at(["3"])
  tab.type("Place 1", "40")
  choose(tab, "Orlando community center")
  expect notices(tab) == ["“40” wasn’t used for Place 1 in Yeoville school. It’s still 3.00 m."]
  tab.type("Brightness", "99")
  choose(tab, "Yeoville school")
  expect notices(tab).has("“99” wasn’t used for Brightness. It’s still 5,000 lm.")
  expect tab.value("Place 1") == "3.00" and tab.value("Brightness") == "5000"
}
