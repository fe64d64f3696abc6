// Shows that lamps which are shared evenly overload no stand, and that where they go depends only
// on the lengths and the number of stands.
part of rig

pub proof fn even_shares_are_safe(setup: Setup, count: LampCount, span: Int) {
  require can_carry(setup, count)
  claim overload_no_stand(setup, arrange(setup, count, span))

  stands = min(count, setup.company.stands)
  counts_by_stand(arrange(setup, count, span), assign_stands(count, stands))
  prove every stand: Int {
    assign_stands(count, stands).count(other => other == stand) <= setup.company.lamps_per_stand
  } by {
    assigns_evenly(count, stands, setup.company.lamps_per_stand, stand)
  }
}

proof fn assigns_evenly(lamps: LampCount, stands: LampCount, most: LampCount, stand: Int) {
  require lamps <= stands * most, most >= 1
  claim assign_stands(lamps, stands).count(other => other == stand) <= most

  assigned = assign_stands(lamps, stands)

  few_if_close(assigned, stand, most)
}

proof fn few_if_close(assigned: [Int], stand: Int, most: Size) {
  require most >= 1
  require every last in 0..assigned.size {
    every first in 0..last { assigned[first] != assigned[last] or last - first < most }
  }

  decreases assigned.size
  claim assigned.count(other => other == stand) <= most

  if assigned.size <= most { return }
  if assigned[0] == stand {
    prove assigned[most..].count(other => other == stand) == 0
  } else {
    few_if_close(assigned[1..], stand, most)
  }
}

pub proof fn counts_by_stand(lamps: [Lamp], stands: [Int]) {
  require lamps.size == stands.size, every index, lamp in lamps { lamp.stand == stands[index] }
  claim every stand: Int {
    lamps.count(lamp => lamp.stand == stand) == stands.count(other => other == stand)
  }
}

pub proof fn same_rig(setup: Setup, other: Setup, count: LampCount, span: Int) {
  require setup.is_laid_out_like(other)

  spec lamps = arrange(setup, count, span)
  claim identical(lamps, arrange(other, count, span))
  claim has_room(setup, lamps) == has_room(other, lamps)
}
