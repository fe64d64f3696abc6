// What the page knows, and the only ways to change it.
import storage
import uuid
import ./rules/places
import ./rules/plan { Plan, Shortage }
import ./rules/scene { Scene }
import ./rules/setting { Setting }
import ./rules/setup { Place }
import ./rules/space
import ./rules/tour { Tour, Undo, Venue }

live saved = storage.slot("tour", Tour.sample())

pub live tour = @saved.value
pub live setup = @tour.setup()
pub live shortage = @tour.venue().shortage
pub live wants_solo = @tour.venue().wants_solo

live without_solo = Plan(@setup, shortage: @shortage)
pub live plan = if @wants_solo { @without_solo.with_solo() } else { @without_solo }

pub fn set(setting: Setting, value: Int) { @saved.change(it => it.set(setting, value)) }
pub fn set_shortage(choice: Shortage) { @saved.change(it => it.set_shortage(choice)) }
pub fn set_solo(is_on: Bool) { @saved.change(it => it.set_solo(is_on)) }

pub fn set_with_undo(setting: Setting, value: Int) -> Undo {
  new_id = "{uuid.v4(Random.bytes(16))}"
  @saved.change(it => it.set_with_undo(setting, value, new_id))
}

pub fn undo(change: Undo) -> Bool { @saved.change(it => it.undo(change)) }

pub fn add_place(place: Place) {
  @saved.change(it => it.set_places(places.adding(it.venue().hall.places, place)))
}

pub fn change_place(from: Place, to: Place) {
  @saved.change(it => it.set_places(places.changing(it.venue().hall.places, from, to)))
}

pub fn remove_place(place: Place) {
  @saved.change(it => it.set_places(places.removing(it.venue().hall.places, place)))
}

pub fn choose_hall(index: Size) {
  @saved.change(it => it.choose(index))
  @chosen_spot = none
}

pub fn add_hall(name: Str) { @saved.change(it => it.add(name)) }
pub fn rename_hall(meant: Venue, name: Str) -> Bool { @saved.change(it => it.rename(meant, name)) }
pub fn remove_hall() -> Venue? { @saved.change(it => it.remove()) }
pub fn restore_hall(index: Size, venue: Venue) { @saved.change(it => it.insert(index, venue)) }

// A drag moves the lamps in whole steps, which are easy to measure out in the hall.
pub fn move_lamps_to(distance: F64, height: F64) {
  set(:distance, nearest_step(:distance, distance))
  set(:stand_height, nearest_step(:stand_height, height))
}

fn nearest_step(setting: Setting, meters: F64) -> Int {
  (meters * 100.0 / F64(setting.step)).round().to_int_clamped(0, setting.most) * setting.step
}

pub fn move_lamps_by(steps_back: Int, steps_up: Int) {
  set(:distance, @setup.hall.distance + steps_back * Setting.distance.step)
  set(:stand_height, @setup.hall.stand_height + steps_up * Setting.stand_height.step)
}

// The actor stands in the middle until moved, and steps in if the stage gets narrower.
var chosen_spot: Int? = none

pub live actor_spot =
  (@chosen_spot else @setup.hall.stage_width / 2).clamp(0, @setup.hall.stage_width - 1)

pub live scene = Scene.of(@plan, @actor_spot)

pub fn move_actor(spot: Int) { @chosen_spot = spot.clamp(0, @setup.hall.stage_width - 1) }

pub fn move_actor_to(x: F64) {
  move_actor(((x + space.half_width(@setup)) * 100.0).round().to_int_clamped())
}
