import test_tabs { BoundingBox, BrowserTab, css, open_tab, role }
import ../helpers {
  Step, add_hall, choose, column, enter, figure, hall_names, open_sample, open_saved, open_tour,
  saved_tour, take_steps, verdict,
}
import ../rules/setup { Company, Hall, Setup }
import ../rules/tour { Venue }

with test_tabs

const samples: List<Text> = ["Yeoville school", "Orlando community center", "Melville church"]

// With no lamps and tiny stages, these are quick to draw.
fn open_small_halls(halls: [Text], current: Int = 0) -> BrowserTab {
  venues = halls.map(name => Venue { name, hall: Hall { stage_width: 100 } })
  open_tour(Company { lamps: 0 }, venues, current: current)
}

test "the lamps travel, but each hall keeps its own measurements" {
  tab = open_tab("/")
  enter(tab, "Stage width", "7")
  enter(tab, "Beam angle", "36")
  choose(tab, "Melville church")
  expect tab.value("Stage width") == "6.5" and tab.value("Beam angle") == "36"
  tab.reload()
  expect tab.value("Stage width") == "6.5"
  choose(tab, "Yeoville school")
  expect tab.value("Stage width") == "7.0"
}

test "the tabs say which halls the lamps can cover" {
  tab = open_tab("/")
  expect tab.texts(css(".hall.short .name")) == ["Orlando community center"]
  enter(tab, "Lamps owned", "2")
  expect tab.texts(css(".hall.short .name")) == samples
  enter(tab, "Lamps owned", "3")
  expect tab.texts(css(".hall.short .name")) == ["Orlando community center"]
  enter(tab, "Lamps owned", "6")
  expect tab.count(css(".hall.short")) == 0
}

test "a number that's still being typed goes to the hall that it was typed for" {
  tab = open_tab("/")
  tab.type("Stage width", "11")
  choose(tab, "Melville church")
  expect tab.value("Stage width") == "6.5"
  enter(tab, "Circuit limit", "lots")
  choose(tab, "Yeoville school")
  expect tab.value("Stage width") == "11.0" and tab.count(role(:alert)) == 0
}

test "a new hall needs a name, and starts as a copy" {
  tab = open_tab("/")
  tab.click("Add a hall")
  enter(tab, "Name", "   ")
  expect tab.is_disabled("Save") and hall_names(tab) == samples
  enter(tab, "Name", " Alex library ")
  expect hall_names(tab) == samples + ["Alex library"] and tab.value("Stage width") == "9.0"
  enter(tab, "Stage width", "4")
  choose(tab, "Yeoville school")
  expect tab.value("Stage width") == "9.0"
}

test "a new hall is planned from its measurements, as in README.md's example" {
  tab = open_tab("/")
  add_hall(tab, "Alex library")
  enter(tab, "Stage width", "7")
  enter(tab, "Stand height", "3")
  enter(tab, "Distance to the stage", "5")
  expect verdict(tab)
    == ["3 lamps cover the stage", "Every face on the actors’ line gets at least 276 lux."]
  expect figure(tab, :patch) == "3.37 m" and figure(tab, :spacing) == "2.33 m"
  expect figure(tab, :load) == "1,500 W"
  expect column(tab, :stand_at) == ["1.17 m", "3.50 m", "5.83 m"]
  expect column(tab, :tilt) == List.filled(3, Text("9° down"))
  expect column(tab, :turn) == List.filled(3, Text("straight ahead"))
}

fn expect_choice(tab: BrowserTab, pressed: Str, dark: Str) {
  expect tab.texts(css(".segmented [aria-pressed='true']")) == [pressed]
  expect verdict(tab)[0] == "{dark} of the stage stays dark"
}

test "each hall saves its own choice for too few lamps, and a new one spreads them evenly" {
  tab = open_sample("Orlando community center")
  tab.click("Light the middle")
  expect_choice(tab, "Light the middle", "0.66 m")
  add_hall(tab, "Alex library")
  expect_choice(tab, "Spread evenly", "1.42 m")
  tab.reload()
  expect_choice(tab, "Spread evenly", "1.42 m")
  choose(tab, "Orlando community center")
  expect_choice(tab, "Light the middle", "0.66 m")
}

test "a renaming that's canceled is forgotten" {
  tab = open_tab("/")
  tab.click("Rename this hall")
  tab.type("Name", "Never mind")
  tab.click("Cancel")
  tab.click("Rename this hall")
  expect tab.value("Name") == "Yeoville school"
  enter(tab, "Name", "Our school")
  expect hall_names(tab) == ["Our school", "Orlando community center", "Melville church"]
}

test "a removed hall comes back with Undo, and the last one can't be removed" {
  tab = open_sample("Orlando community center")
  tab.click("Remove this hall")
  expect hall_names(tab) == ["Yeoville school", "Melville church"]
  tab.click("Undo")
  expect hall_names(tab) == samples and tab.value("Stage width") == "12.0"
  tab.click("Remove this hall")
  tab.click("Remove this hall")
  expect hall_names(tab) == ["Yeoville school"] and tab.is_disabled("Remove this hall")
}

test "two tabs that take turns keep each other's changes" {
  (first, second) = (open_tab("/"), open_tab("/"))
  first.type("Stage width", "5")
  enter(second, "Circuit limit", "20")
  first.press("enter")
  expect second.value("Stage width") == "5.0" and first.value("Circuit limit") == "20"
}

test "a new name goes to the hall that it was typed for, after Undo has opened another" {
  tab = open_tab("/")
  tab.click("Remove this hall")
  tab.click("Rename this hall")
  tab.type("Name", "Orlando East")
  tab.click("Undo")
  tab.click("Save")
  expect hall_names(tab) == ["Yeoville school", "Orlando East", "Melville church"]
}

test "a new name goes to the hall that it was typed for, after a second tab has opened another" {
  (first, second) = (open_tab("/"), open_tab("/"))
  first.click("Rename this hall")
  first.type("Name", "Our school")
  choose(second, "Melville church")
  first.click("Save")
  expect hall_names(first) == ["Our school", "Orlando community center", "Melville church"]
}

type Steps = List<Step> where it.size <= 4

test "whatever a second tab does meanwhile, renaming a hall changes no other" (steps: Steps) {
  set_time_limit(5m)
  (first, second) = (open_small_halls(samples, current: 1), open_tab("/"))
  meant = saved_tour(first).venue()
  first.click("Rename this hall")
  first.type("Name", "Orlando East")
  take_steps(second, steps)

  var expected = saved_tour(first).venues
  first.click("Save")
  if expected.find(meant) is some(index) {
    expected[index].name = "Orlando East"
  } else {
    expect first.has_text(css(".toasts"), "wasn’t renamed")
  }

  expect saved_tour(first).venues == expected
}

test "saved data that can't be right gives way to the samples" {
  tab = open_saved(
    each(
      "not JSON",
      `{"company":{},"venues":[],"current":0}`,
      `{"company":{"watts":0},"venues":[{"name":"Odd","hall":{}}],"current":0}`,
    )
  )

  expect hall_names(tab) == samples and verdict(tab)[0] == "4 lamps cover the stage"
}

test "a saved tour that leaves measurements out opens with the usual ones" {
  tab = open_saved(
    `{"company": {"lamps": 1}, "current": 0, "venues": [{"name": "Bare", "hall": {"distance": 150}}]}`
  )

  enter(tab, "Stage width", "2")
  expect saved_tour(tab).setup()
    == Setup { company: Company { lamps: 1 }, hall: Hall { stage_width: 200, distance: 150 } }
}

test "the calculator still works when the browser can't save" {
  tab = open_tab("/")
  tab.set_storage_full(true)
  enter(tab, "Stage width", "2")
  expect verdict(tab)[0] == "1 lamp covers the stage"
}

fn is_inside(row: BoundingBox, label: BoundingBox) -> Bool {
  row.x - 1.0 <= label.x and label.x + label.width <= row.x + row.width + 1.0
}

fn shows_open_hall(tab: BrowserTab) -> Bool {
  is_inside(
    tab.bounding_box(css(".hall-tabs")),
    tab.bounding_box(css("[aria-selected='true'] .hall")),
  )
}

test "a phone shows which hall is open after a reload" {
  tab = open_tab("/")
  tab.resize(390, 800)
  choose(tab, "Melville church")
  tab.reload()
  expect tab.is_visible("3 lamps cover the stage") and shows_open_hall(tab)
}

test "the open hall's tab is in sight, however that hall came to be open" {
  set_time_limit(5m)
  halls = List.filled_by(12, week => "Hall for week {week}")
  tab = open_small_halls(halls, current: each(0, 7, 11))
  tab.resize(each(390, 1400), 800)
  tab.reload()
  expect shows_open_hall(tab)
  other = open_tab("/")
  for step in [Step.open_first, :open_last, :add, :remove, :rename] {
    for acting in [other, tab] {
      take_steps(acting, [step])
      expect shows_open_hall(tab)
    }
  }

  tab.click("Remove this hall")
  choose(tab, hall_names(tab)[0])
  tab.press("f8")
  tab.press("enter")
  expect tab.texts(css("[aria-selected='true'] .name")) == ["Hall 0"] and shows_open_hall(tab)
}

test "changing a measurement doesn't scroll the page back to the tabs" {
  tab = open_tab("/")
  tab.resize(1400, 500)
  tab.focus("Move the lamps")
  before = tab.bounding_box(css(".hall-tabs")).y
  tab.press("up")
  expect before < 0.0 and tab.bounding_box(css(".hall-tabs")).y < 0.0
}

const earlier = "Show earlier halls"
const later = "Show later halls"

// The positions of the halls whose whole names are in sight.
fn halls_in_sight(tab: BrowserTab) -> List<Int> {
  (row, labels) = (tab.bounding_box(css(".hall-tabs")), tab.bounding_boxes(css(".hall")))
  List.filled_by(labels.size, index => Int(index)).filter(index => is_inside(row, labels[index]))
}

// A test's click would scroll to a hidden tab, as a person's can't.
fn open_by_clicks(tab: BrowserTab, index: Int) {
  for _ in 0..50 {
    seen = halls_in_sight(tab)
    if seen.has(index) { break }
    tab.click(if index < seen[0] { earlier } else { later })
  }

  expect halls_in_sight(tab).has(index)
  tab.click(css("#hall-{index}"))
  expect saved_tour(tab).current == index and shows_open_hall(tab)
}

test "with six halls on a laptop, clicks alone open the first and the last" {
  set_time_limit(5m)
  tab = open_tab("/")
  tab.resize(1366, 768)
  expect not tab.is_visible(earlier) and not tab.is_visible(later)
  for name in ["Alexandra hall", "Diepkloof library", "Hillbrow theater"] {
    add_hall(tab, name)
    expect shows_open_hall(tab)
  }

  for _ in 0..2 {
    expect halls_in_sight(tab).size < 6 and tab.is_visible(earlier)
    open_by_clicks(tab, 0)
    open_by_clicks(tab, 5)
    tab.reload()
  }
}

test "every hall comes into sight by taps, and the arrows count those that aren't" {
  set_time_limit(5m)
  (count, width) = each((50, 1366), (50, 390), (7, 700), (3, 320))
  halls = List.filled_by(count, week => "Hall {week}{" wide".repeat(week * 5 % 7)}")
  tab = open_small_halls(halls)
  tab.resize(width, 768)
  for arrow in [later, earlier] {
    var seen = Set<Int>()
    for _ in 0..count {
      now = halls_in_sight(tab)
      for index in now { seen.add(index) }
      expect tab.texts(css(".more")) == ["{now[0]}", "{count - now[0] - now.size}"]
      if tab.attribute(arrow, "aria-disabled") == "true" { break }
      tab.tap(arrow)
    }

    expect seen.size == count
  }

  for index in [count / 2 - 1, count - 1, 0] { open_by_clicks(tab, index) }
  expect tab.bounding_box(css(".answer h2")).y < 200.0
    and not tab.overflows_horizontally(css("html"))
}
