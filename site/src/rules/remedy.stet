// Looks for one change, with the lamps at hand, that would cover a stage.
import ./plan { Plan, has_enough_lamps }
import ./setting { Setting }
import ./setup { Setup }

// What may be changed, and the round steps that it's tried in. The circuit limit and the lamps per
// stand aren't among them, since safety isn't a choice.
pub table Adjustable | setting: Setting | step: Int {
  distance           | :distance        | 50
  stand_height       | :stand_height    | 50
  beam_angle         | :beam_angle      | 5
}

pub data Remedy { key adjustable: Adjustable, amount: Int }

pub fn Remedy.setting(self) -> Setting { @adjustable.setting }

pub fn Remedy.applied_to(self, setup: Setup) -> Setup {
  var changed = setup
  @setting().set(edit changed, @amount)
  changed
}

pub fn remedies(setup: Setup) -> List<Remedy> {
  claim every remedy in result { Plan(remedy.applied_to(setup)).is_covered() }

  // It's a change that the student can make with the lamps at hand, and to the amount that's shown.
  // No other setting changes, so the circuit limit stays as it was entered.
  claim every remedy in result {
    remedy.setting() is :distance | :stand_height | :beam_angle
      and remedy.setting().get(remedy.applied_to(setup)) == remedy.amount
      and every other: Setting {
        other == remedy.setting() or other.get(remedy.applied_to(setup)) == other.get(setup)
      }
  }

  Adjustable.all.filter_map(adjustable => smallest_change(setup, adjustable))
}

fn smallest_change(setup: Setup, adjustable: Adjustable) -> Remedy? {
  claim if result is some(remedy) {
    remedy.adjustable == adjustable
      and adjustable.setting.least <= remedy.amount <= adjustable.setting.most
  }

  claim if result is some(remedy) { has_enough_lamps(remedy.applied_to(setup)) }

  (setting, step) = (adjustable.setting, adjustable.step)
  now = setting.get(setup)
  amounts = List
    .filled_by(setting.most / step + 1, index => index * step)
    .filter(amount => amount >= setting.least and amount != now)
    .sorted_by(amount => (amount - now).abs())
  for amount in amounts {
    remedy = Remedy { adjustable, amount }
    if has_enough_lamps(remedy.applied_to(setup)) { return remedy }
  }

  none
}
