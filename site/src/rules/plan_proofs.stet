// Shows that a plan's advice is true, and that having more to work with never gives a worse plan.
part of plan

// "Covering it takes N lamps" stays true when lamps are borrowed or the circuit is changed. The
// number said is the same, and the stage is covered just when N lamps are owned and can be powered.
pub proof fn the_lamps_needed_are_enough(
  setup: Setup,
  changed: Setup,
  shortage: Shortage,
  then: Shortage,
) {
  require setup.differs_only_in_lamps_allowed(changed)

  spec said = Plan(setup, shortage: shortage).needed
  spec after = Plan(changed, shortage: then)
  claim after.needed == said
  claim after.is_covered()
    == (said is some(count)
      and count <= changed.company.lamps
      and count * changed.company.watts <= changed.hall.amps * 230)

  search.lamps_needed_ignores_lamps_allowed(setup, changed)
}

// "Your lamps would cover it on N stands" is true, and no fewer would do. If it isn't said, no
// number of stands would.
pub proof fn the_stands_needed_are_enough(setup: Setup, owned: StandCount, shortage: Shortage) {
  require not Plan(setup, shortage: shortage).is_covered()
  claim Plan(setup.on_stands(owned), shortage: shortage).is_covered()
    == (search.stands_needed(setup) is some(fewest) and fewest <= owned)

  search.can_cover_ignores_stands_owned(setup, owned)
}

// Brighter lamps, or faces that need less light, never turn a covered stage dark, or raise the
// lamps that covering takes.
pub proof fn more_light_never_hurts(setup: Setup, changed: Setup, shortage: Shortage) {
  require setup.differs_only_by_more_light(changed)

  spec before = Plan(setup, shortage: shortage)
  spec after = Plan(changed, shortage: shortage)
  claim if before.is_covered() { after.is_covered() }
  claim if before.needed is some(count) { after.needed is some(fewer) and fewer <= count }

  search.needs_no_more_lamps(setup, changed)
}

// Whether it leaves no more dark, and covering is said to take no more lamps.
spec fn Plan.is_no_worse_than(self, other: Plan) -> Bool {
  @dark_length() <= other.dark_length()
    and if other.needed is some(count) { @needed is some(fewer) and fewer <= count }
}

// Owning more stands never leaves more of the stage dark, or raises the lamps that covering takes.
pub proof fn more_stands_never_hurt(setup: Setup, more: StandCount, shortage: Shortage) {
  require more >= setup.company.stands

  spec after = Plan(setup.on_stands(more), shortage: shortage)
  claim after.setup.company.stands == more and after.setup.hall == setup.hall
  claim after.is_no_worse_than(Plan(setup, shortage: shortage))

  search.can_cover_ignores_stands_owned(setup, more)
  least_dark.more_stands_leave_no_more_dark(setup, more, shortage)
}

// Being allowed more lamps never leaves more of the stage dark, whether that's from owning more,
// from lamps that draw less or from a stronger circuit.
pub proof fn more_lamps_never_hurt(setup: Setup, changed: Setup, shortage: Shortage) {
  require setup.differs_only_in_lamps_allowed(changed),
    changed.lamps_allowed() >= setup.lamps_allowed()

  spec before = Plan(setup, shortage: shortage)
  spec after = Plan(changed, shortage: shortage)
  claim after.dark_length() <= before.dark_length()

  freer_stands_never_hurt(setup, changed, shortage)
}

// Adding a place to a hall that has some never leaves more of the stage dark, or raises the lamps
// that covering takes.
pub proof fn more_places_never_hurt(setup: Setup, more: Places, shortage: Shortage) {
  require setup.hall.places.size > 0, every place in setup.hall.places { more.has(place) }

  claim setup.at_places(more).hall.places == more
  claim Plan(setup.at_places(more), shortage: shortage)
    .is_no_worse_than(Plan(setup, shortage: shortage))

  freer_stands_never_hurt(setup, setup.at_places(more), shortage)
}

// Raising the lamps per stand never leaves more of the stage dark, or raises the lamps that
// covering takes, with places or without.
pub proof fn more_lamps_per_stand_never_hurt(setup: Setup, raised: Setup, shortage: Shortage) {
  require raised.company.lamps_per_stand >= setup.company.lamps_per_stand
  require raised.hall == setup.hall
  require raised.company
    == Company { ..setup.company, lamps_per_stand: raised.company.lamps_per_stand }

  claim Plan(raised, shortage: shortage).is_no_worse_than(Plan(setup, shortage: shortage))

  freer_stands_never_hurt(setup, raised, shortage)
}

// The three promises above are all cases of this.
proof fn freer_stands_never_hurt(setup: Setup, other: Setup, shortage: Shortage) {
  require setup.is_lit_like(other), setup.is_no_freer_than(other)
  require other.lamps_allowed() >= setup.lamps_allowed()

  claim Plan(other, shortage: shortage).is_no_worse_than(Plan(setup, shortage: shortage))

  search.needs_no_more_lamps(setup, other)
  least_dark.freer_stands_leave_no_more_dark(
    setup,
    other,
    least_dark_outfit(setup, shortage),
    shortage,
  )
}
