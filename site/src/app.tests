import json
import test_tabs { css, open_tab, role }
import ./helpers {
  Aisled, Likely, choose, column, enter, figure, open_hall, open_sample, open_steep_hall, verdict,
}
import ./read_back { expect_shown, expect_stands_apart, listed_dark }
import ./rules/plan { Plan, Shortage }
import ./rules/setup { Company, Hall, Setup }
import ./rules/tour { Tour }

with test_tabs

test "the figures match those worked out by hand" {
  tab = open_steep_hall()
  expect verdict(tab)[0] == "3 lamps cover the stage"
  expect tab.texts(css(".verdict dd")) == [
    "2.68 m", "across, from one lamp straight on",
    "2.67 m", "3 lamps on 3 stands",
    "37° down", "straight ahead, at the faces",
    "1,500 W", "of 3,680 W that the circuit carries",
  ]
}

test "the verdict names each limit that's in the way" {
  tab = open_steep_hall()
  enter(tab, "Circuit limit", "5")
  expect verdict(tab) == [
    "1.98 m of the stage stays dark",
    "Covering it takes 3 lamps, but the 5 A circuit carries only 2.",
  ]
  enter(tab, "Lamps owned", "0")
  expect verdict(tab) == [
    "The whole stage is dark",
    "Covering it takes 3 lamps, but you own none and the 5 A circuit carries only 2.",
  ]
  expect tab.texts(css(".amount")) == ["2.68 m", "None", "None", "0 W"]
}

test "the verdict says when no number of lamps would help" {
  tab = open_steep_hall()
  enter(tab, "Brightness", "100")
  expect verdict(tab)[1] == "On 4 stands, even 16 lamps wouldn’t cover it from here."
  enter(tab, "Stand height", "0.2")
  enter(tab, "Stage height", "1.5")
  enter(tab, "Front edge to actors", "4")
  expect verdict(tab)[1] == "The front of the stage hides the faces from lamps this low."
}

test "too few lamps can close ranks" {
  tab = open_steep_hall()
  expect not tab.is_visible("Light the middle")
  enter(tab, "Light a face needs", "230")
  enter(tab, "Lamps owned", "2")
  expect figure(tab, :spacing) == "4.00 m"
  tab.click("Light the middle")
  expect figure(tab, :spacing) == "2.68 m"
}

test "a slider and its number move together" {
  tab = open_steep_hall()
  tab.type("Stage width slider", "250")
  expect tab.value("Stage width") == "2.5" and verdict(tab)[0] == "1 lamp covers the stage"
  enter(tab, "Stage width", "5,2")
  expect tab.value("Stage width slider") == "520" and verdict(tab)[0] == "2 lamps cover the stage"
}

test "each field saves the measurement that its label names, and shows it again" {
  // No two are stored as the same number, so a swap would show.
  typed: List<(Str, Str)> = [
    ("Stage width", "7.1"), ("Stand height", "3.2"), ("Distance to the stage", "4.3"),
    ("Circuit limit", "20"), ("Stage height", "0.65"), ("Front edge to actors", "1.4"),
    ("Actors to back wall", "2.7"), ("Lamps owned", "5"), ("Stands owned", "3"),
    ("Beam angle", "36"), ("Brightness", "6100"), ("Power per lamp", "650"),
    ("Face height", "1.35"), ("Light a face needs", "180"), ("Lamps per stand", "2"),
  ]

  tab = open_tab("/")
  for (label, text) in typed { enter(tab, label, text) }
  saved = json.decode<Tour>(tab.stored(:local, "tour") else "")
  expect saved.venues[0].hall == Hall {
    stage_width: 710,
    stand_height: 320,
    distance: 430,
    amps: 20,
    stage_height: 65,
    actors_depth: 140,
    wall_gap: 270,
  }

  expect saved.company == Company {
    lamps: 5,
    stands: 3,
    lamps_per_stand: 2,
    beam_angle: 36,
    lumens: 6100,
    watts: 650,
    face_height: 135,
    lux_needed: 180,
  }

  tab.reload()
  for (label, text) in typed { expect tab.value(label) == text }
}

test "a number that can't be used is explained, and changes nothing" {
  tab = open_steep_hall()
  enter(tab, "Stage width", "25")
  expect tab.texts(role(:alert)) == ["“25” wasn’t used. Enter a length from 1.0 to 24.0."]
  expect tab.value("Stage width") == "8.0" and verdict(tab)[0] == "3 lamps cover the stage"
  enter(tab, "Stage width", "")
  expect tab.texts(role(:alert)) == ["Enter a length from 1.0 to 24.0."]
  tab.type("Stage width slider", "700")
  expect tab.count(role(:alert)) == 0
}

test "each remedy that's offered covers the stage" {
  tab = open_steep_hall()
  enter(tab, "Lamps owned", "2")
  enter(tab, "Light a face needs", "90")
  expect tab.texts(css(".remedies button")) == ["stands 5.5 m away", "45° beams"]
  tab.click(each("stands 5.5 m away", "45° beams"))
  expect verdict(tab)[0] == "2 lamps cover the stage" and tab.count(css(".remedies")) == 0
}

test "the page fits a phone, where the form is a drawer" {
  tab = open_tab("/")
  tab.resize(360, 740)
  expect not tab.is_visible("Stage width")
  tab.click("Change measurements")
  enter(tab, "Stage width", "24")
  expect tab.is_visible("Stage width") and not tab.overflows_horizontally(css("html"))
}

test "any measurements give four pictures, and a sheet within the limits" (
  entered: Setup,
  shortage: Shortage,
) {
  set_time_limit(10m)
  tab = open_hall(entered, shortage)
  expect tab.texts(css(".hall .name")) == ["Any"] and tab.count(css(".picture")) == 4
  expect tab.count(css("path[d*='NaN'], path[d*='nan'], path[d*='inf'], path[d*='Inf']")) == 0

  lamps = tab.count(css("#overhead .lantern"))
  expect lamps <= entered.company.lamps and lamps * entered.company.watts <= entered.hall.amps * 230
  expect tab.count(css("#graph .gap")) == tab.count(css(".gaps li"))
  expect verdict(tab)[0].ends_with("dark") == (tab.count(css("#graph .gap")) > 0)
  expect_shown(tab, Plan(entered, shortage: shortage))
}

// Most measurements leave a stage all dark. These often give fans, and gaps between the beams.
test "a likely hall's figures and marks are those of its plan" (
  likely: Likely,
  shortage: Shortage,
) {
  set_time_limit(10m)
  var entered = likely.setup()
  entered.hall.stage_width += 300
  expect_shown(open_hall(entered, shortage), Plan(entered, shortage: shortage))
}

test "so are those of a likely hall with places" (aisled: Aisled, shortage: Shortage) {
  set_time_limit(10m)
  var entered = aisled.setup()
  entered.hall.stage_width += 100
  expect_shown(open_hall(entered, shortage), Plan(entered, shortage: shortage))
}

test "so are those of a likely hall with the solo lamp on" (aisled: Aisled, has_places: Bool) {
  set_time_limit(10m)
  var entered = if has_places { aisled.setup() } else { aisled.likely.setup() }

  // With these, many stages are covered with a lamp left over.
  entered.company.lamps += 2
  entered.company.lumens += 4000
  tab = open_hall(entered, :spread)
  untouched = css(".answer h2, .hall, .remedies")
  before = tab.texts(untouched)
  tab.click("Solo lamp")
  plan = Plan(entered).with_solo()
  expect_shown(tab, plan)
  expect tab.texts(untouched) == before
  expect tab.has_text(css(".solo"), "No solo lamp goes up. ") != plan.has_solo
}

test "so are those of low lamps, narrow gaps and hidden faces" {
  entered = each(
    Setup { company: Company { stands: 2 }, hall: Hall { stage_width: 1501, stand_height: 60 } },
    Setup {
      company: Company { lamps: 7, stands: 3, beam_angle: 18 },
      hall: Hall { stage_width: 1400 },
    },
    Setup { hall: Hall { stand_height: 20, stage_height: 150, distance: 100, actors_depth: 400 } },
  )

  shortage = each(Shortage.spread, Shortage.huddle)
  expect_shown(open_hall(entered, shortage), Plan(entered, shortage: shortage))
}

test "so are those of one stand on a stage whose center isn't at a whole centimeter" {
  company = Company { lamps: 1, stands: 1, beam_angle: 20, lumens: 635 }
  entered = Setup { company, hall: Hall { stage_width: 553, stand_height: 250, distance: 100 } }
  expect_shown(open_hall(entered, :huddle), Plan(entered, shortage: :huddle))
}

test "nothing that's clicked or typed breaks the page" {
  set_time_limit(2m)
  open_tab("/").run_random_steps(150)
}

test "stands that are unevenly spaced give a range" {
  // Five lamps share 12.5 m, and go on four stands as 1, 1, 2 and 1. The stands are then at 1.25 m,
  // 3.75 m, 7.5 m and 11.25 m.
  tab = open_steep_hall()
  enter(tab, "Lamps owned", "5")
  enter(tab, "Stage width", "12.5")
  expect figure(tab, :spacing) == "2.50–3.75 m" and tab.is_visible("5 lamps on 4 stands")
}

test "stands stay in the van if that lets the lamps allowed cover the stage" {
  tab = open_tab("/")
  expect verdict(tab)
    == ["4 lamps cover the stage", "Every face on the actors’ line gets at least 335 lux."]
  expect figure(tab, :spacing) == "2.25 m" and tab.is_visible("4 lamps on 4 stands")

  (label, amount) = each(("Lamps owned", "3"), ("Circuit limit", "7"))
  enter(tab, label, amount)
  expect verdict(tab)[0] == "3 lamps cover the stage" and tab.is_visible("3 lamps on 1 stand")
  expect column(tab, :stand_at) == ["4.50 m", "4.50 m", "4.50 m"]
  expect tab.texts(css("#overhead .tag")) == ["1–3"] and figure(tab, :load) == "1,500 W"
  expect tab.texts(css(".hall.short .name")) == ["Orlando community center"]
}

test "too few lamps go on the stands that leave the least dark" {
  tab = open_tab("/")
  enter(tab, "Lamps owned", "2")
  expect verdict(tab)
    == ["2.44 m of the stage stays dark", "Covering it takes 3 lamps, but you own only 2."]
}

test "a wide hall is judged on every number of stands" {
  tab = open_sample("Orlando community center")
  expect verdict(tab)
    == ["1.42 m of the stage stays dark", "Covering it takes 5 lamps, but you own only 4."]
  tab.click("Light the middle")
  expect verdict(tab)[0] == "0.66 m of the stage stays dark"
  tab.click("Spread evenly")
  enter(tab, "Lamps owned", "5")
  expect verdict(tab)[0] == "5 lamps cover the stage" and tab.is_visible("5 lamps on 3 stands")
}

test "if it's all dark on any number of stands, they all go up" {
  tab = open_tab("/")
  enter(tab, "Brightness", "100")
  tab.click(each("Spread evenly", "Light the middle"))
  expect verdict(tab)
    == ["The whole stage is dark", "On 4 stands, even 16 lamps wouldn’t cover it from here."]
  expect tab.is_visible("4 lamps on 4 stands")
}

test "a stage that lighting the middle would cover is covered under either choice" {
  tab = open_tab("/")
  enter(tab, "Brightness", "2000")
  enter(tab, "Lamps owned", "2")
  tab.click(each("Spread evenly", "Light the middle"))
  expect verdict(tab)[1] == "Covering it takes 4 lamps, but you own only 2."
  enter(tab, "Lamps owned", "4")
  expect verdict(tab)[0] == "4 lamps cover the stage" and tab.is_visible("4 lamps on 4 stands")
  expect tab.count(css(".picture .gap, .gaps li")) == 0
  expect not tab.texts(css(".hall.short .name")).has("Yeoville school")
}

test "a lamp stays in its box if putting it up would leave more dark" {
  // Seven lamps are lopsided on two stands, and leave 1.50 m dark.
  company = Company {
    lamps: 6,
    stands: 2,
    lamps_per_stand: 24,
    beam_angle: 35,
    lumens: 4000,
    lux_needed: 200,
  }

  hall = Hall { stage_width: 1300, stand_height: 450, distance: 350, amps: 20 }
  tab = open_hall(Setup { company, hall }, :huddle)
  expect verdict(tab)[0] == "0.50 m of the stage stays dark"
  enter(tab, "Lamps owned", "7")
  expect verdict(tab) == [
    "0.50 m of the stage stays dark",
    "Covering it takes 9 lamps, but you own only 7. Leaving out 1 lamp lights more of it. "
      + "Your lamps would cover it on 3 stands.",
  ]
  expect tab.is_visible("6 lamps on 2 stands")
}

test "a second lamp doesn't make the whole stage dark" {
  company = Company { lamps: 1, stands: 1, beam_angle: 45, lumens: 4500 }
  hall = Hall { stage_width: 1250, stand_height: 300, distance: 450 }
  tab = open_hall(Setup { company, hall }, :spread)
  expect verdict(tab)[0] == "10.42 m of the stage stays dark"
  enter(tab, "Lamps owned", "2")
  expect verdict(tab)[0] == "10.42 m of the stage stays dark"
}

test "faint lamps light the middle without their stands colliding" {
  tab = open_tab("/")
  enter(tab, "Brightness", "400")
  tab.click("Light the middle")
  expect_stands_apart(tab)
  [left, right] = listed_dark(tab) else panic("just the two ends are dark")
  expect left.0 == 0.0 and right.1 == 900.0 and right.0 - left.1 >= 110.0
}

test "brighter lamps don't lose a spacing that covers" {
  tab = open_sample("Yeoville school", typed: [
    ("Stage width", "8.2"), ("Stand height", "4.3"), ("Distance to the stage", "4.3"),
    ("Front edge to actors", "1.5"), ("Beam angle", "49"), ("Lamps owned", "2"),
    ("Stands owned", "3"), ("Light a face needs", "90"),
  ])

  for lumens in ["4700", "4800", "5000", "6000"] {
    enter(tab, "Brightness", lumens)
    expect verdict(tab)[0] == "2 lamps cover the stage"
  }
}

test "a spacing just over equal shares saves a lamp" {
  tab = open_sample("Yeoville school", typed: [
    ("Stage width", "12"), ("Beam angle", "35"), ("Brightness", "3500"),
  ])
  expect verdict(tab)[0] == "4 lamps cover the stage" and tab.is_visible("4 lamps on 4 stands")
}

test "the middle is lit at the spacing that reaches furthest" {
  tab = open_sample("Yeoville school", typed: [("Stage width", "12"), ("Brightness", "2500")])
  tab.click("Light the middle")
  [left, right] = listed_dark(tab) else panic("just the two ends are dark")
  expect left.0 == 0.0 and right.1 == 1200.0 and right.0 - left.1 >= 1040.0
}

test "a company that's short of stands is told so, and not that its lamps are at fault" {
  tab = open_sample("Yeoville school", typed: [
    ("Stage width", "13.5"), ("Stand height", "3"), ("Distance to the stage", "2"),
    ("Front edge to actors", "1.5"), ("Beam angle", "60"), ("Brightness", "4500"),
    ("Stands owned", "1"),
  ])

  expect verdict(tab)[1]
    == "On 1 stand, even 4 lamps wouldn’t cover it from here. Your lamps would cover it on 4 stands."
  enter(tab, "Stands owned", "4")
  expect verdict(tab)[0] == "4 lamps cover the stage"
}

test "if it's short of stands, the fewest that would do are given, but not used" {
  tab = open_sample("Yeoville school", typed: [("Brightness", "2500"), ("Stands owned", "1")])
  expect verdict(tab)[1].ends_with(". Your lamps would cover it on 2 stands.")
  expect tab.is_visible("4 lamps on 1 stand")
  enter(tab, "Brightness", "100")
  expect verdict(tab)[1] == "On 1 stand, even 4 lamps wouldn’t cover it from here."
}

test "the sample halls' stands are at equal shares" {
  tab = open_tab("/")
  expect column(tab, :stand_at) == ["1.13 m", "3.38 m", "5.63 m", "7.88 m"]
  choose(tab, "Melville church")
  expect column(tab, :stand_at) == ["1.08 m", "3.25 m", "5.42 m"]
}

test "with two lamps per stand, Orlando's four go on two stands" {
  tab = open_sample("Yeoville school", typed: [("Lamps per stand", "2")])
  choose(tab, "Orlando community center")
  expect verdict(tab)
    == ["1.72 m of the stage stays dark", "Covering it takes 5 lamps, but you own only 4."]
  expect column(tab, :stand_at) == ["3.00 m", "3.00 m", "9.00 m", "9.00 m"]
  tab.set_printing(true)
  expect tab.is_visible("Hang no more than 2 lamps on a stand.")
}

test "one stand takes only the lamps that it carries, and the rest aren't said to be left out" {
  tab = open_sample("Yeoville school", typed: [("Lamps per stand", "2"), ("Stands owned", "1")])
  expect tab.is_visible("2 lamps on 1 stand")
  expect verdict(tab)[1]
    == "On 1 stand, even 2 lamps wouldn’t cover it from here. Your lamps would cover it on 2 stands."
  expect tab.texts(css(".hall.short .name")).has("Yeoville school")
  enter(tab, "Lamps per stand", "3")
  expect verdict(tab)[0] == "3 lamps cover the stage"
}

test "the lamps that wouldn't do are those that the stands carry, up to 24" {
  (stands, limit, said) = each(
    ("1", "1", "On 1 stand, even 1 lamp"),
    ("3", "7", "On 3 stands, even 21 lamps"),
    ("5", "5", "On 5 stands, even 24 lamps"),
  )

  tab = open_sample("Yeoville school", typed: [
    ("Brightness", "100"),
    ("Stands owned", stands),
    ("Lamps per stand", limit),
  ])
  expect verdict(tab)[1] == "{said} wouldn’t cover it from here."
}
