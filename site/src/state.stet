// What the page knows, and the only ways to change it.
import ./rules/plan { Plan, Shortage }
import ./rules/setting { Setting }
import ./rules/setup { Setup }

pub var setup = Setup {}
pub var shortage = Shortage.spread

pub live plan = Plan(@setup, shortage: @shortage)

pub fn set(setting: Setting, value: Int) { setting.set(edit @setup, value) }
pub fn set_shortage(choice: Shortage) { @shortage = choice }
