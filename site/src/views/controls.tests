import test_tabs { css, open_tab, role }
import ../helpers { enter, open_sample, open_steep_hall, saved_tour, verdict }
import ../rules/setup { Company, Hall }

with test_tabs

test "a slider and its number move together" {
  tab = open_steep_hall()
  tab.type("Stage width slider", "250")
  expect tab.value("Stage width") == "2.5" and verdict(tab)[0] == "1 lamp covers the stage"
  enter(tab, "Stage width", "5,2")
  expect tab.value("Stage width slider") == "520" and verdict(tab)[0] == "2 lamps cover the stage"
}

test "each field saves the measurement that its label names, and shows it again" {
  // No two are stored as the same number, so a swap would show.
  typed: List<(Str, Str)> = [
    ("Stage width", "7.1"), ("Stand height", "3.2"), ("Distance to the stage", "4.3"),
    ("Circuit limit", "20"), ("Stage height", "0.65"), ("Front edge to actors", "1.4"),
    ("Actors to back wall", "2.7"), ("Lamps owned", "5"), ("Stands owned", "3"),
    ("Beam angle", "36"), ("Brightness", "6100"), ("Power per lamp", "650"),
    ("Face height", "1.35"), ("Light a face needs", "180"), ("Lamps per stand", "2"),
  ]

  tab = open_tab("/")
  for (label, text) in typed { enter(tab, label, text) }
  saved = saved_tour(tab)
  expect saved.venues[0].hall == Hall {
    stage_width: 710,
    stand_height: 320,
    distance: 430,
    amps: 20,
    stage_height: 65,
    actors_depth: 140,
    wall_gap: 270,
  }

  expect saved.company == Company {
    lamps: 5,
    stands: 3,
    lamps_per_stand: 2,
    beam_angle: 36,
    lumens: 6100,
    watts: 650,
    face_height: 135,
    lux_needed: 180,
  }

  tab.reload()
  for (label, text) in typed { expect tab.value(label) == text }
}

test "a number that can't be used is explained, and changes nothing" {
  tab = open_steep_hall()
  enter(tab, "Stage width", "25")
  expect tab.texts(role(:alert)) == ["“25” wasn’t used. Enter a length from 1.0 to 24.0."]
  expect tab.value("Stage width") == "8.0" and verdict(tab)[0] == "3 lamps cover the stage"
  enter(tab, "Stage width", "")
  expect tab.texts(role(:alert)) == ["Enter a length from 1.0 to 24.0."]
  tab.type("Stage width slider", "700")
  expect tab.count(role(:alert)) == 0
}

test "a count that isn't a whole number is refused, and its field is put back" {
  tab = open_sample("Yeoville school", typed: [("Lamps owned", "2.5")])
  expect tab.texts(role(:alert)) == ["“2.5” wasn’t used. Enter a whole number from 0 to 24."]
  expect tab.value("Lamps owned") == "4"
}

test "the page fits a phone, where the form is a drawer" {
  tab = open_tab("/")
  tab.resize(360, 740)
  expect not tab.is_visible("Stage width")
  tab.click("Change measurements")
  enter(tab, "Stage width", "24")
  expect tab.is_visible("Stage width") and not tab.overflows_horizontally(css("html"))
}
