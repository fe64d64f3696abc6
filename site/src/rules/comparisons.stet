// The ways in which the proofs compare two setups. None of this runs.
//
// The lemmas ask two separate things of `other`. One is about its light, where each of
// `is_laid_out_like`, `is_no_brighter_than` and `is_lit_like` asks more than the one before. The
// other is about its stands, which is `is_no_freer_than`. None of those four looks at the lamps
// owned, their power or the circuit.
//
// The two that begin with `differs_only` are changes that the student makes, for the promises in
// plan_proofs.stet. `comparisons_fit_together` shows what they mean to the lemmas.
part of setup

// Whether the lamps go in the same spots for a span, which takes only the same lengths and number
// of stands.
pub spec fn Setup.is_laid_out_like(self, other: Setup) -> Bool {
  other.hall == Hall { ..@hall, amps: other.hall.amps, places: other.hall.places }
    and other.company.face_height == @company.face_height
    and other.company.stands == @company.stands
}

// Whether lamps that are put up alike give each face at least as much of its need in `other`.
pub spec fn Setup.is_no_brighter_than(self, other: Setup) -> Bool {
  @is_laid_out_like(other)
    and other.company.beam_angle == @company.beam_angle
    and other.company.lumens >= @company.lumens
    and other.company.lux_needed <= @company.lux_needed
}

// Whether they give each face the same light, and it needs the same.
pub spec fn Setup.is_lit_like(self, other: Setup) -> Bool {
  @is_no_brighter_than(other) and other.is_no_brighter_than(self)
}

// Whether a stand may carry as much in `other`, and go at all the same places. A hall with places
// isn't compared with one without.
pub spec fn Setup.is_no_freer_than(self, other: Setup) -> Bool {
  other.company.lamps_per_stand >= @company.lamps_per_stand
    and other.has_places() == @has_places()
    and every place in @hall.places { other.hall.places.has(place) }
}

// Whether the two differ in nothing but what `lamps_allowed` goes by: how many lamps the company
// owns, the power that each draws, and the circuit.
pub spec fn Setup.differs_only_in_lamps_allowed(self, other: Setup) -> Bool {
  other.hall == Hall { ..@hall, amps: other.hall.amps }
    and other.company
      == Company { ..@company, lamps: other.company.lamps, watts: other.company.watts }
}

// Whether `other` is the same, but for lamps that are at least as bright, and faces that need at
// most as much.
pub spec fn Setup.differs_only_by_more_light(self, other: Setup) -> Bool {
  (lumens, lux_needed) = (other.company.lumens, other.company.lux_needed)
  other == Setup { ..self, company: Company { ..@company, lumens, lux_needed } }
    and lumens >= @company.lumens
    and lux_needed <= @company.lux_needed
}

pub proof fn comparisons_fit_together(setup: Setup, other: Setup) {
  spec is_as_free = setup.is_no_freer_than(other) and other.is_no_freer_than(setup)
  claim if setup.differs_only_in_lamps_allowed(other) { setup.is_lit_like(other) and is_as_free }
  claim if setup.differs_only_by_more_light(other) {
    setup.is_no_brighter_than(other) and is_as_free
  }
}
