// Shows that a plan's advice is true, and that having more to work with never gives a worse plan.
part of plan

// "Covering it takes N lamps" stays true when lamps are borrowed or the circuit is changed. The
// number said is the same, and the stage is covered just when N lamps are owned and can be powered.
pub proof fn the_lamps_needed_are_enough(
  setup: Setup,
  changed: Setup,
  shortage: Shortage,
  then: Shortage,
) {
  require setup.differs_only_in_limits(changed)

  spec said = Plan(setup, shortage: shortage).needed
  spec after = Plan(changed, shortage: then)
  claim after.needed == said
  claim after.is_covered()
    == (said is some(count)
      and count <= changed.company.lamps
      and count * changed.company.watts <= changed.hall.amps * 230)

  search.lamps_needed_ignores_limits(setup, changed)
}

// "Your lamps would cover it on N stands" is true, and no fewer would do. If it isn't said, no
// number of stands would.
pub proof fn the_stands_needed_are_enough(setup: Setup, owned: StandCount, shortage: Shortage) {
  require not Plan(setup, shortage: shortage).is_covered()
  claim Plan(setup.on_stands(owned), shortage: shortage).is_covered()
    == (search.stands_needed(setup) is some(fewest) and fewest <= owned)

  can_cover_ignores_stands_owned(setup, owned)
}

// Brighter lamps, or faces that need less light, never turn a covered stage dark, or raise the
// lamps that covering takes.
pub proof fn more_light_never_hurts(setup: Setup, changed: Setup, shortage: Shortage) {
  require setup.is_outshone_by(changed)

  spec before = Plan(setup, shortage: shortage)
  spec after = Plan(changed, shortage: shortage)
  claim if before.is_covered() { after.is_covered() }
  claim if before.needed is some(count) { after.needed is some(fewer) and fewer <= count }

  search.needs_no_more_lamps(setup, changed)
}

// Whether it leaves no more dark, and covering is said to take no more lamps.
spec fn Plan.is_no_worse_than(self, other: Plan) -> Bool {
  @dark_length() <= other.dark_length()
    and if other.needed is some(count) { @needed is some(fewer) and fewer <= count }
}

// Owning more stands never leaves more of the stage dark, or raises the lamps that covering takes.
pub proof fn more_stands_never_hurt(setup: Setup, more: StandCount, shortage: Shortage) {
  require more >= setup.company.stands

  spec after = Plan(setup.on_stands(more), shortage: shortage)
  claim after.setup.company.stands == more and after.setup.hall == setup.hall
  claim after.is_no_worse_than(Plan(setup, shortage: shortage))

  can_cover_ignores_stands_owned(setup, more)
  more_stands_leave_no_more_dark(setup, more, shortage)
}

// Being allowed more lamps never leaves more of the stage dark, whether that's from owning more,
// from lamps that draw less or from a stronger circuit.
pub proof fn more_lamps_never_hurt(setup: Setup, changed: Setup, shortage: Shortage) {
  require setup.differs_only_in_limits(changed), changed.lamps_allowed() >= setup.lamps_allowed()

  spec before = Plan(setup, shortage: shortage)
  spec after = Plan(changed, shortage: shortage)
  claim after.dark_length() <= before.dark_length()

  freer_never_hurts(setup, changed, shortage)
}

// Adding a place to a hall that has some never leaves more of the stage dark, or raises the lamps
// that covering takes.
pub proof fn more_places_never_hurt(setup: Setup, more: Places, shortage: Shortage) {
  require setup.hall.places.size > 0, every place in setup.hall.places { more.has(place) }

  claim setup.at_places(more).hall.places == more
  claim Plan(setup.at_places(more), shortage: shortage)
    .is_no_worse_than(Plan(setup, shortage: shortage))

  freer_never_hurts(setup, setup.at_places(more), shortage)
}

// Nor does raising the lamps per stand, with places or without.
pub proof fn a_higher_limit_never_hurts(setup: Setup, raised: Setup, shortage: Shortage) {
  require raised.company.lamps_per_stand >= setup.company.lamps_per_stand
  require raised.hall == setup.hall
  require raised.company
    == Company { ..setup.company, lamps_per_stand: raised.company.lamps_per_stand }

  claim Plan(raised, shortage: shortage).is_no_worse_than(Plan(setup, shortage: shortage))

  freer_never_hurts(setup, raised, shortage)
}

proof fn freer_never_hurts(setup: Setup, other: Setup, shortage: Shortage) {
  require setup.is_lit_like(other), setup.is_no_freer_than(other)
  require other.lamps_allowed() >= setup.lamps_allowed()

  claim Plan(other, shortage: shortage).is_no_worse_than(Plan(setup, shortage: shortage))

  search.needs_no_more_lamps(setup, other)
  freer_leaves_no_more_dark(setup, other, least_dark_outfit(setup, shortage), shortage)
}

proof fn more_stands_leave_no_more_dark(setup: Setup, more: StandCount, shortage: Shortage) {
  require more >= setup.company.stands

  spec other = setup.on_stands(more)
  claim left_dark(other, least_dark_outfit(other, shortage), shortage)
    <= left_dark(setup, least_dark_outfit(setup, shortage), shortage)

  best = least_dark_outfit(setup, shortage)
  prove other.on_stands(best.stands) == setup.on_stands(best.stands)
  prove is_no_worse(other, shortage, least_dark_outfit(other, shortage), Outfit {
    count: best.count,
    stands: best.stands,
  })
}

proof fn freer_leaves_no_more_dark(setup: Setup, other: Setup, outfit: Outfit, shortage: Shortage) {
  require setup.is_lit_like(other), setup.is_no_freer_than(other)
  claim if left_dark(setup, outfit, shortage) returns before
      and left_dark(other, outfit, shortage) returns after {
    after <= before
  }

  (one, another) = (setup.on_stands(outfit.stands), other.on_stands(outfit.stands))
  freer_trial_is_no_darker(one, another, outfit.count, shortage)
}

proof fn freer_trial_is_no_darker(
  setup: Setup,
  other: Setup,
  count: LampCount,
  shortage: Shortage,
) {
  require setup.is_lit_like(other), setup.is_no_freer_than(other)
  claim if short_trial(other, count, shortage) returns freer {
    is_as_good(setup, freer, short_trial(setup, count, shortage))
  }

  if count > 0 and setup.has_places() {
    placed.keeps_its_guesses(setup, other, count, shortage)
    prove every guess: Guess {
      identical(try_guess(setup, guess, shortage), try_guess(other, guess, shortage))
    } by {
      guesses_ignore_limits(setup, other, guess, shortage)
    }
  } else {
    middle_ignores_limits(setup, other, count)
    trials_ignore_limits(setup, other, count, setup.hall.stage_width)
  }
}

proof fn guesses_ignore_limits(setup: Setup, other: Setup, guess: Guess, shortage: Shortage) {
  require setup.is_lit_like(other)
  claim identical(try_guess(setup, guess, shortage), try_guess(other, guess, shortage))

  placed.same_lamps(setup, other, guess.deal, guess.aims)
}

proof fn middle_ignores_limits(setup: Setup, other: Setup, count: LampCount) {
  require setup.is_lit_like(other)
  claim identical(middle_trial(setup, count), middle_trial(other, count))

  spaced.rigs_ignore_limits(setup, other, count)
  if spaced.middle_span(setup, count) is some(span) {
    trials_ignore_limits(setup, other, count, span)
  }
}

proof fn trials_ignore_limits(setup: Setup, other: Setup, count: LampCount, span: Int) {
  require setup.is_lit_like(other)

  spec lamps = rig.arrange(setup, count, span)
  claim identical(try_span(setup, count, span), try_span(other, count, span))
  claim identical(try_gapless(setup, count, span), try_gapless(other, count, span))
  claim coverage.covers(setup, lamps) == coverage.covers(other, lamps)

  rig.same_rig(setup, other, count, span)
}

proof fn can_cover_ignores_stands_owned(setup: Setup, owned: StandCount) {
  claim every count: LampCount {
    every stands: StandCount {
      search.can_cover(setup.on_stands(owned), count, stands)
        == search.can_cover(setup, count, stands)
    }
  }
}
