import test_tabs { css, open_tab }
import ../helpers {
  caption, choose, column, enter, figure, note, open_hall, open_sample, open_steep_hall, verdict,
}
import ../read_back { expect_stands_apart, listed_dark }
import ../rules/setup { Company, Hall, Setup }

with test_tabs

test "the figures match those worked out by hand" {
  tab = open_steep_hall()
  expect verdict(tab)[0] == "3 lamps cover the stage"
  expect tab.texts(css(".verdict dd")) == [
    "2.68 m", "across, from one lamp straight on",
    "2.67 m", "3 lamps on 3 stands",
    "37° down", "straight ahead, at the faces",
    "1,500 W", "of 3,680 W that the circuit carries",
  ]
}

test "the verdict names each limit that's in the way" {
  tab = open_steep_hall()
  enter(tab, "Circuit limit", "5")
  expect verdict(tab) == [
    "1.98 m of the stage stays dark",
    "Covering it takes 3 lamps, but the 5 A circuit carries only 2.",
  ]
  enter(tab, "Lamps owned", "0")
  expect verdict(tab) == [
    "The whole stage is dark",
    "Covering it takes 3 lamps, but you own none and the 5 A circuit carries only 2.",
  ]
  expect tab.texts(css(".amount")) == ["2.68 m", "None", "None", "0 W"]
}

test "with no lamps there's nothing to aim, to choose or to offer" {
  tab = open_sample("Orlando community center")
  expect tab.is_visible("Spread evenly") and tab.is_visible("Light the middle")
  expect tab.count(css(".remedies")) == 1
  choose(tab, "Yeoville school")
  enter(tab, "Lamps owned", "0")
  expect verdict(tab) == ["The whole stage is dark", "Covering it takes 3 lamps, but you own none."]
  expect note(tab, :spacing) == "0 lamps on 0 stands" and note(tab, :aim) == "no lamp to aim"
  expect caption(tab, "#overhead") == "No lamps" and caption(tab, "#side") == "No lamps"
  expect not tab.is_visible("Spread evenly") and not tab.is_visible("Light the middle")
  expect tab.count(css(".remedies")) == 0
}

test "the verdict says when no number of lamps would help" {
  tab = open_steep_hall()
  enter(tab, "Brightness", "100")
  expect verdict(tab)[1] == "On 4 stands, even 16 lamps wouldn’t cover it from here."
  enter(tab, "Stand height", "0.2")
  enter(tab, "Stage height", "1.5")
  enter(tab, "Front edge to actors", "4")
  expect verdict(tab)[1] == "The front of the stage hides the faces from lamps this low."
}

test "too few lamps can close ranks" {
  tab = open_steep_hall()
  expect not tab.is_visible("Light the middle")
  enter(tab, "Light a face needs", "230")
  enter(tab, "Lamps owned", "2")
  expect figure(tab, :spacing) == "4.00 m"
  tab.click("Light the middle")
  expect figure(tab, :spacing) == "2.68 m"
}

test "stands that are unevenly spaced give a range" {
  // Five lamps share 12.5 m, and go on four stands as 1, 1, 2 and 1. The stands are then at 1.25 m,
  // 3.75 m, 7.5 m and 11.25 m.
  tab = open_steep_hall()
  enter(tab, "Lamps owned", "5")
  enter(tab, "Stage width", "12.5")
  expect figure(tab, :spacing) == "2.50–3.75 m" and tab.is_visible("5 lamps on 4 stands")
}

test "stands stay in the van if that lets the lamps allowed cover the stage" {
  tab = open_tab("/")
  expect verdict(tab)
    == ["4 lamps cover the stage", "Every face on the actors’ line gets at least 335 lux."]
  expect figure(tab, :spacing) == "2.25 m" and tab.is_visible("4 lamps on 4 stands")

  (label, amount) = each(("Lamps owned", "3"), ("Circuit limit", "7"))
  enter(tab, label, amount)
  expect verdict(tab)[0] == "3 lamps cover the stage" and tab.is_visible("3 lamps on 1 stand")
  expect column(tab, :stand_at) == ["4.50 m", "4.50 m", "4.50 m"]
  expect tab.texts(css("#overhead .tag")) == ["1–3"] and figure(tab, :load) == "1,500 W"
  expect tab.texts(css(".hall.short .name")) == ["Orlando community center"]
}

test "too few lamps go on the stands that leave the least dark" {
  tab = open_tab("/")
  enter(tab, "Lamps owned", "2")
  expect verdict(tab)
    == ["2.44 m of the stage stays dark", "Covering it takes 3 lamps, but you own only 2."]
}

test "a wide hall is judged on every number of stands" {
  tab = open_sample("Orlando community center")
  expect verdict(tab)
    == ["1.42 m of the stage stays dark", "Covering it takes 5 lamps, but you own only 4."]
  tab.click("Light the middle")
  expect verdict(tab)[0] == "0.66 m of the stage stays dark"
  tab.click("Spread evenly")
  enter(tab, "Lamps owned", "5")
  expect verdict(tab)[0] == "5 lamps cover the stage" and tab.is_visible("5 lamps on 3 stands")
}

test "every stand goes up if the stage is all dark on any number of them" {
  tab = open_tab("/")
  enter(tab, "Brightness", "100")
  tab.click(each("Spread evenly", "Light the middle"))
  expect verdict(tab)
    == ["The whole stage is dark", "On 4 stands, even 16 lamps wouldn’t cover it from here."]
  expect tab.is_visible("4 lamps on 4 stands")
}

test "a stage that lighting the middle would cover is covered under either choice" {
  tab = open_tab("/")
  enter(tab, "Brightness", "2000")
  enter(tab, "Lamps owned", "2")
  tab.click(each("Spread evenly", "Light the middle"))
  expect verdict(tab)[1] == "Covering it takes 4 lamps, but you own only 2."
  enter(tab, "Lamps owned", "4")
  expect verdict(tab)[0] == "4 lamps cover the stage" and tab.is_visible("4 lamps on 4 stands")
  expect tab.count(css(".picture .gap, .gaps li")) == 0
  expect not tab.texts(css(".hall.short .name")).has("Yeoville school")
}

test "a lamp stays in its box if putting it up would leave more dark" {
  // Seven lamps are lopsided on two stands, and leave 1.50 m dark.
  company = Company {
    lamps: 6,
    stands: 2,
    lamps_per_stand: 24,
    beam_angle: 35,
    lumens: 4000,
    lux_needed: 200,
  }

  hall = Hall { stage_width: 1300, stand_height: 450, distance: 350, amps: 20 }
  tab = open_hall(Setup { company, hall }, :huddle)
  expect verdict(tab)[0] == "0.50 m of the stage stays dark"
  enter(tab, "Lamps owned", "7")
  expect verdict(tab) == [
    "0.50 m of the stage stays dark",
    "Covering it takes 9 lamps, but you own only 7. Leaving out 1 lamp lights more of it. "
      + "Your lamps would cover it on 3 stands.",
  ]
  expect tab.is_visible("6 lamps on 2 stands")
}

test "a second lamp doesn't make the whole stage dark" {
  company = Company { lamps: 1, stands: 1, beam_angle: 45, lumens: 4500 }
  hall = Hall { stage_width: 1250, stand_height: 300, distance: 450 }
  tab = open_hall(Setup { company, hall }, :spread)
  expect verdict(tab)[0] == "10.42 m of the stage stays dark"
  enter(tab, "Lamps owned", "2")
  expect verdict(tab)[0] == "10.42 m of the stage stays dark"
}

test "faint lamps light the middle without their stands colliding" {
  tab = open_tab("/")
  enter(tab, "Brightness", "400")
  tab.click("Light the middle")
  expect_stands_apart(tab)
  [left, right] = listed_dark(tab) else panic("just the two ends are dark")
  expect left.0 == 0.0 and right.1 == 900.0 and right.0 - left.1 >= 110.0
}

test "brighter lamps don't lose a spacing that covers" {
  tab = open_sample("Yeoville school", typed: [
    ("Stage width", "8.2"), ("Stand height", "4.3"), ("Distance to the stage", "4.3"),
    ("Front edge to actors", "1.5"), ("Beam angle", "49"), ("Lamps owned", "2"),
    ("Stands owned", "3"), ("Light a face needs", "90"),
  ])

  for lumens in ["4700", "4800", "5000", "6000"] {
    enter(tab, "Brightness", lumens)
    expect verdict(tab)[0] == "2 lamps cover the stage"
  }
}

test "a spacing just over equal shares saves a lamp" {
  tab = open_sample("Yeoville school", typed: [
    ("Stage width", "12"), ("Beam angle", "35"), ("Brightness", "3500"),
  ])
  expect verdict(tab)[0] == "4 lamps cover the stage" and tab.is_visible("4 lamps on 4 stands")
}

test "the middle is lit at the spacing that reaches furthest" {
  tab = open_sample("Yeoville school", typed: [("Stage width", "12"), ("Brightness", "2500")])
  tab.click("Light the middle")
  [left, right] = listed_dark(tab) else panic("just the two ends are dark")
  expect left.0 == 0.0 and right.1 == 1200.0 and right.0 - left.1 >= 1040.0
}

test "a company that's short of stands is told so, and not that its lamps are at fault" {
  tab = open_sample("Yeoville school", typed: [
    ("Stage width", "13.5"), ("Stand height", "3"), ("Distance to the stage", "2"),
    ("Front edge to actors", "1.5"), ("Beam angle", "60"), ("Brightness", "4500"),
    ("Stands owned", "1"),
  ])

  expect verdict(tab)[1]
    == "On 1 stand, even 4 lamps wouldn’t cover it from here. Your lamps would cover it on 4 stands."
  enter(tab, "Stands owned", "4")
  expect verdict(tab)[0] == "4 lamps cover the stage"
}

test "a company that's short of stands is told the fewest that would do, but they aren't used" {
  tab = open_sample("Yeoville school", typed: [("Brightness", "2500"), ("Stands owned", "1")])
  expect verdict(tab)[1].ends_with(". Your lamps would cover it on 2 stands.")
  expect tab.is_visible("4 lamps on 1 stand")
  enter(tab, "Brightness", "100")
  expect verdict(tab)[1] == "On 1 stand, even 4 lamps wouldn’t cover it from here."
}

test "one stand takes only the lamps that it carries, and the rest aren't said to be left out" {
  tab = open_sample("Yeoville school", typed: [("Lamps per stand", "2"), ("Stands owned", "1")])
  expect tab.is_visible("2 lamps on 1 stand")
  expect verdict(tab)[1]
    == "On 1 stand, even 2 lamps wouldn’t cover it from here. Your lamps would cover it on 2 stands."
  expect tab.texts(css(".hall.short .name")).has("Yeoville school")
  enter(tab, "Lamps per stand", "3")
  expect verdict(tab)[0] == "3 lamps cover the stage"
}

test "the lamps that wouldn't do are those that the stands carry, up to 24" {
  (stands, limit, said) = each(
    ("1", "1", "On 1 stand, even 1 lamp"),
    ("3", "7", "On 3 stands, even 21 lamps"),
    ("5", "5", "On 5 stands, even 24 lamps"),
  )

  tab = open_sample("Yeoville school", typed: [
    ("Brightness", "100"),
    ("Stands owned", stands),
    ("Lamps per stand", limit),
  ])
  expect verdict(tab)[1] == "{said} wouldn’t cover it from here."
}
