// Halls and steps that the tests share.
import json
import test_tabs { BrowserTab, css, open_blank_tab, open_tab }
import ./rules/light { Beam, Lamp, Reading }
import ./rules/plan { Shortage }
import ./rules/setting { Setting }
import ./rules/setup { Company, Hall, Place, Setup }
import ./rules/tour { Tour, Venue }

// The lamps are 4 m in front of the faces and 3 m above them, so the throw is 5 m and the tilt is
// 37°. On this stage of 8 m, a 30° beam makes a patch 2.68 m wide, with 524 lux in its middle and
// 236 at its edges.
pub const steep_hall = Hall {
  distance: 300,
  actors_depth: 100,
  stand_height: 500,
  stage_height: 50,
}

// Two of the sample halls.
pub const yeoville = Hall { stage_width: 900, stand_height: 330, distance: 400, actors_depth: 120 }
pub const orlando = Hall { stage_width: 1200, stand_height: 400, distance: 250, stage_height: 80 }

// A hall of the size that the company plays in, with about enough lamps.
pub data Likely {
  width: Int where 200 <= it <= 700,
  height: Int where 250 <= it <= 500,
  distance: Int where 100 <= it <= 400,
  beam_angle: Int where 20 <= it <= 45,
  lumens: Int where 500 <= it <= 3000,
  lamps: Int where 1 <= it <= 5,
  stands: Int where 1 <= it <= 4,
  lamps_per_stand: Int where 1 <= it <= 6,
  amps: Int where 5 <= it <= 16,
}

pub fn Likely.setup(self) -> Setup {
  Setup {
    company: Company {
      lamps: @lamps,
      stands: @stands,
      lamps_per_stand: @lamps_per_stand,
      beam_angle: @beam_angle,
      lumens: @lumens,
    },
    hall: Hall { stage_width: @width, stand_height: @height, distance: @distance, amps: @amps },
  }
}

type NearTheStage = Int where -200 <= it <= 900

// A likely hall with places, of which some are often under a meter apart.
pub data Aisled {
  likely: Likely,
  first: NearTheStage,
  others: List<NearTheStage> where it.size <= 5,
}

pub fn Aisled.setup(self) -> Setup {
  @likely.setup().at_places(Set.of([@first] + @others).map(place => Place(place)))
}

// Opens the page in a browser that has this text saved as its tour.
pub fn open_saved(text: Str) -> BrowserTab {
  tab = open_blank_tab()
  tab.store(:local, "tour", text)
  tab.visit("/")
  tab
}

pub fn open_tour(company: Company, venues: List<Venue>, current: Int = 0) -> BrowserTab {
  open_saved(json.fill(`{"company": ?, "venues": ?, "current": ?}`, company, venues, current))
}

pub fn open_hall(entered: Setup, shortage: Shortage) -> BrowserTab {
  open_tour(entered.company, [Venue { name: "Any", hall: entered.hall, shortage }])
}

pub fn open_phone() -> BrowserTab {
  tab = open_blank_tab()
  tab.add_touch_screen()
  tab.resize(390, 800)
  tab.visit("/")
  tab
}

// One of the sample halls on a phone, with the form open.
pub fn open_form_on_phone(name: Str) -> BrowserTab {
  tab = open_phone()
  choose(tab, name)
  tab.tap("Change measurements")
  tab
}

// Puts a finger on a slider, this part of the way along, and slides it by each step in turn.
pub fn touch(tab: BrowserTab, slider: Str, along: F64, steps: [(F64, F64)]) {
  size = tab.bounding_box(slider)
  var x = 8.0 + (size.width - 16.0) * along, y = size.height / 2.0
  tab.finger_down(slider, x, y)

  // The slider moves when the form scrolls, so the steps are measured from the form's frame.
  frame = css(".controls")
  (box, corner) = (tab.bounding_box(slider), tab.bounding_box(frame))
  (x, y) = (x + box.x - corner.x, y + box.y - corner.y)
  for (right, down) in steps {
    (x, y) = (x + right, y + down)
    tab.finger_move(frame, x, y)
  }

  tab.finger_up()
}

fn part_along(setting: Setting, amount: Int) -> F64 {
  F64(amount - setting.least) / F64(setting.most - setting.least)
}

// How far along its slider a setting's knob is.
pub fn knob(tab: BrowserTab, setting: Setting) -> F64 {
  part_along(setting, tab.value("{setting.label} slider").to_int() else panic("it has a number"))
}

pub fn drag_knob(tab: BrowserTab, setting: Setting, to: Int) {
  slider = "{setting.label} slider"
  (from, track) = (knob(tab, setting), tab.bounding_box(slider).width - 16.0)
  touch(tab, slider, from, [((part_along(setting, to) - from) * track, 0.0)])
}

pub fn choose(tab: BrowserTab, name: Str) { tab.click(css(".hall .name", text: name)) }

pub fn add_hall(tab: BrowserTab, name: Str) {
  tab.click("Add a hall")
  enter(tab, "Name", name)
}

pub fn saved_tour(tab: BrowserTab) -> Tour { json.decode<Tour>(tab.stored(:local, "tour") else "") }

pub fn enter(tab: BrowserTab, label: Str, text: Str) {
  tab.type(label, text)
  tab.press("enter")
}

pub fn hall_names(tab: BrowserTab) -> List<Text> { tab.texts(css(".hall .name")) }

// What can be done to the halls while a dialog or an Undo is waiting.
pub type Step = open_first | open_last | add | remove | rename | measure

// A hall that's added or renamed here gets a name that no other has.
pub fn take_steps(tab: BrowserTab, steps: [Step]) {
  for index, step in steps {
    match step {
      :open_first => tab.click(css("#hall-0"))
      :open_last => tab.click(css("#hall-{hall_names(tab).size - 1}"))
      :add | :rename => {
        tab.click(if step == :add { "Add a hall" } else { "Rename this hall" })
        enter(tab, "Name", "Hall {index}")
      }
      :remove => if hall_names(tab).size > 1 { tab.click("Remove this hall") }
      :measure => enter(tab, "Stage width", "1.1")
    }
  }
}

pub fn add_places(tab: BrowserTab, typed: [Str]) {
  for text in typed {
    tab.type("New place", text)
    tab.click("Add place")
  }
}

// A first visitor opens one of the sample halls, changes these fields, and then adds these places.
pub fn open_sample(name: Str, typed: [(Str, Str)] = [], places: [Str] = []) -> BrowserTab {
  tab = open_tab("/")
  choose(tab, name)
  for (label, text) in typed { enter(tab, label, text) }
  add_places(tab, places)
  tab
}

// Types the measurements of `steep_hall` over Yeoville's.
pub fn open_steep_hall() -> BrowserTab {
  open_sample("Yeoville school", typed: [
    ("Stage width", "8"),
    ("Stand height", "5"),
    ("Distance to the stage", "3"),
    ("Front edge to actors", "1"),
  ])
}

// Two lamps reach further from one stand, but the ends of their fan are dim. The edge of a patch
// straight ahead gets 236 lux, so if a face needs 230, a stand each leaves the least dark.
pub fn open_steep_hall_with_two_lamps() -> BrowserTab {
  tab = open_steep_hall()
  enter(tab, "Light a face needs", "230")
  enter(tab, "Lamps owned", "2")
  tab
}

pub fn verdict(tab: BrowserTab) -> List<Text> { tab.texts(css(".answer h2, .answer p")) }

pub fn notices(tab: BrowserTab) -> List<Text> {
  tab.texts(css(".toast")).map(text => text.replace(" ×", ""))
}

// The four figures under the verdict, from left to right.
pub type Figure = patch | spacing | aim | load

pub fn figure(tab: BrowserTab, which: Figure) -> Text { tab.texts(css(".amount"))[Int(which)] }
pub fn note(tab: BrowserTab, which: Figure) -> Text { tab.texts(css(".verdict .note"))[Int(which)] }

pub fn caption(tab: BrowserTab, picture: Str) -> Text {
  [text] = tab.texts(css("{picture} figcaption span")) else panic("a picture has one caption")
  text
}

// The columns of the rigging sheet, from left to right.
pub type Column = lamp | stand | stand_at | aim_at | tilt | turn | in_beam

pub fn column(tab: BrowserTab, which: Column) -> List<Text> {
  tab.texts(css(".sheet tbody td:nth-child({Int(which) + 1})"))
}

// The rows of the rigging sheet.
pub fn lines(tab: BrowserTab) -> List<Text> {
  tab.texts(css(".sheet tbody td")).chunks(7).map(cells => cells.join(" | "))
}

pub fn number(tab: BrowserTab, selector: Str, attribute: Str) -> F64 {
  text = tab.attribute(css(selector), attribute) else panic("{selector} has no {attribute}")
  text.to_float() else panic("{text} isn't a number")
}

// The dots of a path that `drawing.line` or `drawing.shape` wrote.
pub fn dots(tab: BrowserTab, selector: Str) -> List<(F64, F64)> {
  path = tab.attribute(css(selector), "d") else panic("{selector} isn't a path")
  path.replace("M", "L").replace("Z", "").split('L').list().filter_map(pair => {
    (x, y) = pair.cut(' ')
    (try x.to_float(), try (try y).to_float())
  })
}

// The left, top, right and bottom of a path, to the nearest unit.
pub fn bounds(tab: BrowserTab, selector: Str) -> List<Int> {
  all = dots(tab, selector)
    .map(((x, y)) => (x.round().to_int_clamped(), y.round().to_int_clamped()))
  (xs, ys) = (all.map(dot => dot.0), all.map(dot => dot.1))
  [xs.min(), ys.min(), xs.max(), ys.max()].filter_map(edge => edge)
}

// This works in the plane that holds the lamps and the faces, and shares no geometry with the code.
// It gives none for a face that's so near a beam's edge that rounding decides.
pub fn plain_reading(setup: Setup, lamps: [Lamp], x: F64) -> Reading? {
  (hall, company) = (setup.hall, setup.company)
  run = F64(hall.distance + hall.actors_depth) / 100.0
  rise = F64(hall.stage_height + company.face_height - hall.stand_height) / 100.0
  half = F64(company.beam_angle) / 2.0
  peak = Beam.of(company).peak * F64(company.lumens)
  var total = Reading {}
  for lamp in lamps {
    to_face = ((x - lamp.at.x) / run.hypot(rise)).atan()
    to_aim = ((lamp.aim.x - lamp.at.x) / run.hypot(rise)).atan()
    off = (to_face - to_aim).abs().to_degrees()
    throw = (x - lamp.at.x).hypot(run.hypot(rise))
    lux = peak * 0.5.pow(off * off / (half * half)) * run / throw.powi(3)
    if off.is_near(half, 1e-6) { return none }
    if off < half { total.lux += lux } else { total.spill += lux }
  }

  total
}
