import test_tabs { BrowserTab, css, open_tab }
import ../helpers {
  Step, choose, column, enter, hall_names, open_sample, open_steep_hall, open_tour, saved_tour,
  take_steps, verdict,
}
import ../rules/setup { Company, Hall }
import ../rules/tour { Venue }

with test_tabs

test "each remedy that's offered covers the stage" {
  tab = open_steep_hall()
  enter(tab, "Lamps owned", "2")
  enter(tab, "Light a face needs", "90")
  expect tab.texts(css(".remedies button")) == ["stands 5.5 m away", "45° beams"]
  tab.click(each("stands 5.5 m away", "45° beams"))
  expect verdict(tab)[0] == "2 lamps cover the stage" and tab.count(css(".remedies")) == 0
}

test "an offered beam angle says that it's for every hall, and Undo puts it back" {
  tab = open_sample("Orlando community center")
  tab.click("35° beams")
  expect verdict(tab)[0] == "4 lamps cover the stage"
  expect tab.has_text(css(".toasts"), "The beams are now 35° in every hall.")
  tab.click("Undo")
  expect tab.value("Beam angle") == "30"
}

test "Undo puts an offered distance back in its own hall, after another has been opened" {
  tab = open_sample("Orlando community center")
  tab.click("stands 3.5 m away")
  expect tab.has_text(css(".toasts"), "The stands are now 3.5 m away in Orlando community center.")
  choose(tab, "Yeoville school")
  tab.click("Undo")
  expect tab.value("Distance to the stage") == "4.0"
  choose(tab, "Orlando community center")
  expect tab.value("Distance to the stage") == "2.5"
}

test "an offered height covers the stage and names its hall, and Undo puts it back" {
  tab = open_sample("Orlando community center")
  tab.click("stands 6.5 m high")
  expect tab.has_text(css(".toasts"), "The stands are now 6.5 m high in Orlando community center.")
  expect verdict(tab)
    == ["4 lamps cover the stage", "Every face on the actors’ line gets at least 160 lux."]
  expect column(tab, :stand_at) == ["1.50 m", "4.50 m", "7.50 m", "10.50 m"]
  expect column(tab, :tilt) == List.filled(4, Text("46° down"))
  tab.click("Undo")
  expect tab.value("Stand height") == "4.0" and verdict(tab)[0] == "1.42 m of the stage stays dark"
}

test "an offered beam angle can be undone after its hall has gone, since it's every hall's" {
  (tab, other) = (open_tab("/"), open_tab("/"))
  choose(tab, "Orlando community center")
  tab.click("35° beams")
  other.click("Remove this hall")
  before = saved_tour(tab).venues
  tab.click("Undo")
  expect tab.value("Beam angle") == "30" and saved_tour(tab).venues == before
}

// These can't be told apart by name or measurements. Each is offered "stands 2.0 m away".
fn open_three_alike() -> BrowserTab {
  alike = Venue { name: "Alike", hall: Hall { stage_width: 200, distance: 150 } }
  open_tour(Company { lamps: 1 }, [alike, alike, alike], current: 1)
}

test "Undo finds an offered change's hall after that was removed and put back" {
  tab = open_three_alike()
  tab.click("stands 2.0 m away")
  tab.click("Remove this hall")
  tab.press("f8")
  tab.press("enter")
  tab.click("Undo")
  expect saved_tour(tab).venues.map(venue => Int(venue.hall.distance)) == [150, 150, 150]
}

test "whatever is done meanwhile, Undo puts back one measurement in one hall" {
  set_time_limit(10m)
  (tab, other) = (open_three_alike(), open_tab("/"))
  tab.click("stands 2.0 m away")

  // This follows the hall along the row of tabs.
  var place: Int? = 1
  for step in [each(Step.all), each(Step.all)] {
    before = saved_tour(tab)
    take_steps(other, [step])
    if hall_names(tab).size < before.venues.size and place is some(at) and at >= before.current {
      place = if at == before.current { none } else { at - 1 }
    }
  }

  before = saved_tour(tab)
  var expected = before.venues
  if place is some(at) { expected[at].hall.distance = 150 }
  tab.click("Undo")
  after = saved_tour(tab)
  expect after.venues == expected
    and after.company == before.company
    and after.current == before.current
  expect tab.has_text(css(".toasts"), "nothing was undone") == (place is none)
}
