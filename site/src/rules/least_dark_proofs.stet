// Shows that another stand, another place or room for more lamps on a stand never leaves more dark.
part of least_dark

pub proof fn more_stands_leave_no_more_dark(setup: Setup, more: StandCount, shortage: Shortage) {
  require more >= setup.company.stands

  spec other = setup.on_stands(more)
  claim left_dark(other, least_dark_outfit(other, shortage), shortage)
    <= left_dark(setup, least_dark_outfit(setup, shortage), shortage)

  best = least_dark_outfit(setup, shortage)
  prove other.on_stands(best.stands) == setup.on_stands(best.stands)
  prove is_no_worse(other, shortage, least_dark_outfit(other, shortage), Outfit {
    count: best.count,
    stands: best.stands,
  })
}

pub proof fn freer_stands_leave_no_more_dark(
  setup: Setup,
  other: Setup,
  outfit: Outfit,
  shortage: Shortage,
) {
  require setup.is_lit_like(other), setup.is_no_freer_than(other)
  claim if left_dark(setup, outfit, shortage) returns before
      and left_dark(other, outfit, shortage) returns after {
    after <= before
  }

  (one, another) = (setup.on_stands(outfit.stands), other.on_stands(outfit.stands))
  freer_trial_is_no_darker(one, another, outfit.count, shortage)
}

proof fn freer_trial_is_no_darker(
  setup: Setup,
  other: Setup,
  count: LampCount,
  shortage: Shortage,
) {
  require setup.is_lit_like(other), setup.is_no_freer_than(other)
  claim if short_trial(other, count, shortage) returns freer {
    is_as_good(setup, freer, short_trial(setup, count, shortage))
  }

  if count > 0 and setup.has_places() {
    placed.keeps_its_guesses(setup, other, count, shortage)
    prove every guess: Guess {
      identical(try_guess(setup, guess, shortage), try_guess(other, guess, shortage))
    } by {
      same_guess_trial(setup, other, guess, shortage)
    }
  } else {
    same_middle_trial(setup, other, count)
    same_span_trial(setup, other, count, setup.hall.stage_width)
  }
}

proof fn same_guess_trial(setup: Setup, other: Setup, guess: Guess, shortage: Shortage) {
  require setup.is_lit_like(other)
  claim identical(try_guess(setup, guess, shortage), try_guess(other, guess, shortage))

  placed.same_lamps(setup, other, guess.deal, guess.aims)
}

proof fn same_middle_trial(setup: Setup, other: Setup, count: LampCount) {
  require setup.is_lit_like(other)
  claim identical(middle_trial(setup, count), middle_trial(other, count))

  spaced.same_middle_span(setup, other, count)
  if spaced.middle_span(setup, count) is some(span) { same_span_trial(setup, other, count, span) }
}

proof fn same_span_trial(setup: Setup, other: Setup, count: LampCount, span: Int) {
  require setup.is_lit_like(other)

  spec lamps = rig.arrange(setup, count, span)
  claim identical(try_span(setup, count, span), try_span(other, count, span))
  claim identical(try_gapless(setup, count, span), try_gapless(other, count, span))
  claim coverage.covers(setup, lamps) == coverage.covers(other, lamps)

  rig.same_rig(setup, other, count, span)
}
