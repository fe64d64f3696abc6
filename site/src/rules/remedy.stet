// Looks for one change, with the lamps at hand, that would cover a stage.
import ./plan { Plan }
import ./search
import ./setting { Setting }
import ./setup { Setup }

pub data Remedy { key setting: Setting, amount: Int }

// Each is tried in round steps. The circuit limit isn't among them, since that's not a choice.
const adjustable: List<(Setting, Int)> = [(:distance, 50), (:stand_height, 50), (:beam_angle, 5)]

pub fn Remedy.applied_to(self, setup: Setup) -> Setup {
  var changed = setup
  @setting.set(edit changed, @amount)
  changed
}

pub fn remedies(setup: Setup) -> List<Remedy> {
  claim every remedy in result { Plan(remedy.applied_to(setup)).is_covered() }
  claim every remedy in result { remedy.applied_to(setup).hall.amps == setup.hall.amps }

  adjustable.filter_map(((setting, step)) => smallest_change(setup, setting, step))
}

fn smallest_change(setup: Setup, setting: Setting, step: Int) -> Remedy? {
  now = setting.get(setup)
  amounts = List
    .filled_by(setting.most / step + 1, index => index * step)
    .filter(amount => amount >= setting.least and amount != now)
    .sorted_by(amount => (amount - now).abs())
  for amount in amounts {
    remedy = Remedy { setting, amount }
    if is_enough(remedy.applied_to(setup)) { return remedy }
  }

  none
}

fn is_enough(setup: Setup) -> Bool {
  claim if result { Plan(setup).is_covered() }

  search.lamps_needed(setup, most: setup.lamps_allowed()) is not none
}
