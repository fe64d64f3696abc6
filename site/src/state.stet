// What the page knows, and the only ways to change it.
import ./rules/plan { Plan, Shortage }
import ./rules/scene { Scene }
import ./rules/setting { Setting }
import ./rules/setup { Setup }
import ./rules/space

pub var setup = Setup {}
pub var shortage = Shortage.spread

pub live plan = Plan(@setup, shortage: @shortage)

pub fn set(setting: Setting, value: Int) { setting.set(edit @setup, value) }

// A drag moves the lamps in whole steps, which are easy to measure out in the hall.
pub fn move_lamps_to(distance: F64, height: F64) {
  set(:distance, nearest_step(:distance, distance))
  set(:stand_height, nearest_step(:stand_height, height))
}

fn nearest_step(setting: Setting, meters: F64) -> Int {
  (meters * 100.0 / F64(setting.step)).round().to_int_clamped(0, setting.most) * setting.step
}

pub fn move_lamps_by(steps_back: Int, steps_up: Int) {
  set(:distance, @setup.hall.distance + steps_back * Setting.distance.step)
  set(:stand_height, @setup.hall.stand_height + steps_up * Setting.stand_height.step)
}

pub fn set_shortage(choice: Shortage) { @shortage = choice }

// The actor stands in the middle until moved, and steps in if the stage gets narrower.
var chosen_spot: Int? = none

pub live actor_spot =
  (@chosen_spot else @setup.hall.stage_width / 2).clamp(0, @setup.hall.stage_width - 1)

pub live scene = Scene.of(@plan, @actor_spot)

pub fn move_actor(spot: Int) { @chosen_spot = spot.clamp(0, @setup.hall.stage_width - 1) }

pub fn move_actor_to(x: F64) {
  move_actor(((x + space.half_width(@setup)) * 100.0).round().to_int_clamped())
}
