// These try the page as a whole. Each panel and picture has its own tests in views/.
import test_tabs { css, open_tab }
import ./helpers { Aisled, Likely, hall_names, open_hall, verdict }
import ./read_back { expect_shown }
import ./rules/plan { Plan, Shortage }
import ./rules/setup { Company, Hall, Setup }

with test_tabs

test "any measurements give four pictures, and a sheet within the limits" (
  entered: Setup,
  shortage: Shortage,
) {
  set_time_limit(10m)
  tab = open_hall(entered, shortage)
  expect hall_names(tab) == ["Any"] and tab.count(css(".picture")) == 4
  expect tab.count(css("path[d*='NaN'], path[d*='nan'], path[d*='inf'], path[d*='Inf']")) == 0

  lamps = tab.count(css("#overhead .lantern"))
  expect lamps <= entered.company.lamps and lamps * entered.company.watts <= entered.hall.amps * 230
  expect tab.count(css("#graph .gap")) == tab.count(css(".gaps li"))
  expect verdict(tab)[0].ends_with("dark") == (tab.count(css("#graph .gap")) > 0)
  expect_shown(tab, Plan(entered, shortage: shortage))
}

// Most measurements leave a stage all dark. These often give fans, and gaps between the beams.
test "a likely hall's figures and marks are those of its plan" (
  likely: Likely,
  shortage: Shortage,
) {
  set_time_limit(10m)
  var entered = likely.setup()
  entered.hall.stage_width += 300
  expect_shown(open_hall(entered, shortage), Plan(entered, shortage: shortage))
}

test "with places, a likely hall's figures and marks are those of its plan" (
  aisled: Aisled,
  shortage: Shortage,
) {
  set_time_limit(10m)
  var entered = aisled.setup()
  entered.hall.stage_width += 100
  expect_shown(open_hall(entered, shortage), Plan(entered, shortage: shortage))
}

test "with the solo lamp on, a likely hall's figures and marks are those of its plan" (
  aisled: Aisled,
  has_places: Bool,
) {
  set_time_limit(10m)
  var entered = if has_places { aisled.setup() } else { aisled.likely.setup() }

  // With these, many stages are covered with a lamp left over.
  entered.company.lamps += 2
  entered.company.lumens += 4000
  tab = open_hall(entered, :spread)
  untouched = css(".answer h2, .hall, .remedies")
  before = tab.texts(untouched)
  tab.click("Solo lamp")
  plan = Plan(entered).with_solo()
  expect_shown(tab, plan)
  expect tab.texts(untouched) == before
  expect tab.has_text(css(".solo"), "No solo lamp goes up. ") != plan.has_solo
}

test "the figures and marks are the plan's with low lamps, narrow gaps and hidden faces" {
  entered = each(
    Setup { company: Company { stands: 2 }, hall: Hall { stage_width: 1501, stand_height: 60 } },
    Setup {
      company: Company { lamps: 7, stands: 3, beam_angle: 18 },
      hall: Hall { stage_width: 1400 },
    },
    Setup { hall: Hall { stand_height: 20, stage_height: 150, distance: 100, actors_depth: 400 } },
  )

  shortage = each(Shortage.spread, Shortage.huddle)
  expect_shown(open_hall(entered, shortage), Plan(entered, shortage: shortage))
}

test "the figures and marks are the plan's with one stand at a center between two centimeters" {
  company = Company { lamps: 1, stands: 1, beam_angle: 20, lumens: 635 }
  entered = Setup { company, hall: Hall { stage_width: 553, stand_height: 250, distance: 100 } }
  expect_shown(open_hall(entered, :huddle), Plan(entered, shortage: :huddle))
}

test "nothing that's clicked or typed breaks the page" {
  set_time_limit(2m)
  open_tab("/").run_random_steps(150)
}
