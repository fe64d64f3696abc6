// Looks for one change, with the lamps at hand, that would cover a stage.
import ./plan { Plan, has_enough_lamps }
import ./setting { Setting }
import ./setup { Setup }

pub data Remedy { key setting: Setting, amount: Int }

// Each is tried in round steps. The circuit limit and the lamps per stand aren't among them, since
// safety isn't a choice.
const adjustable: List<(Setting, Int)> = [(:distance, 50), (:stand_height, 50), (:beam_angle, 5)]

pub fn Remedy.applied_to(self, setup: Setup) -> Setup {
  var changed = setup
  @setting.set(edit changed, @amount)
  changed
}

pub fn remedies(setup: Setup) -> List<Remedy> {
  claim every remedy in result { Plan(remedy.applied_to(setup)).is_covered() }

  claim every remedy in result { remedy.applied_to(setup).hall.amps == setup.hall.amps }

  // It's a change that the student can make with the lamps at hand, and to the amount that's shown.
  claim every remedy in result {
    remedy.setting is :distance | :stand_height | :beam_angle
      and remedy.setting.get(remedy.applied_to(setup)) == remedy.amount
      and every other: Setting {
        other == remedy.setting or other.get(remedy.applied_to(setup)) == other.get(setup)
      }
  }

  adjustable.filter_map(((setting, step)) => smallest_change(setup, setting, step))
}

fn smallest_change(setup: Setup, setting: Setting, step: Int) -> Remedy? {
  claim if result is some(remedy) {
    remedy.setting == setting and setting.least <= remedy.amount <= setting.most
  }

  claim if result is some(remedy) { has_enough_lamps(remedy.applied_to(setup)) }

  now = setting.get(setup)
  amounts = List
    .filled_by(setting.most / step + 1, index => index * step)
    .filter(amount => amount >= setting.least and amount != now)
    .sorted_by(amount => (amount - now).abs())
  for amount in amounts {
    remedy = Remedy { setting, amount }
    if has_enough_lamps(remedy.applied_to(setup)) { return remedy }
  }

  none
}
