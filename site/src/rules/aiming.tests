import ../helpers { steep_hall }
import ./coverage
import ./light { Lamp }
import ./setup { Place }
import ./stretch

const steep = Setup { hall: steep_hall }

fn level_of(lux: Int) -> F64 { F64(lux) / 5000.0 }

// The lux on each spot, by the sums that judge a plan.
fn judged(setup: Setup, aimed: [Aimed]) -> List<F64> {
  lamps = aimed.map(lamp => {
    at = space.stand_top(setup, space.tape_x(setup, lamp.position.to_int_clamped()))
    Lamp(0, at, space.face_at(setup, space.tape_x(setup, lamp.aim.to_int_clamped())))
  })

  beam = Beam.of(setup.company)
  List.filled_by(setup.hall.stage_width, spot => coverage.reading_at(setup, beam, lamps, spot).lux)
}

fn aims(lamps: List<Aimed>?) -> List<Int>? {
  lamps.map(all => all.map(lamp => lamp.aim.to_int_clamped()))
}

test "each beam begins where the one before it ends" {
  // From 4 m the first spot is 38.6° to the left, so the first lamp turns 23.6°, which is 2.19 m.
  // Its beam ends at 3.24 m, so the next turns 6.4° right, or 0.56 m, and the last 36.4°, or 3.69
  // m.
  plane = Plane.of(steep)
  expect aims(plane.walk_right([400.0, 400.0, 400.0], level_of(100), 0)) == [181, 456, 769]
  expect aims(plane.walk_left([400.0, 400.0, 400.0], level_of(100), 0)) == [619, 344, 31]
  expect plane.walk_right([400.0, 400.0], level_of(100), 0) is none
  expect plane.walk_right([400.0, 400.0], level_of(100), 115) is not none
}

test "lamps that are too faint alone light a spot together" {
  plane = Plane { ..Plane.of(steep), width: 100 }
  expect plane.walk_right([50.0], level_of(600), 0) is none
  lamps = plane.walk_right([50.0, 50.0], level_of(600), 0) else panic("two lamps give 1,048 lux")
  expect plane.lit(lamps, level_of(600), 0, 100) == Lit { count: 100, from: 0, to: 100 }
}

test "equal shares are those of a hall without places, where the stands are the same" {
  expect aims(Plane.of(steep).equal_shares([400.0, 400.0, 400.0])) == [159, 400, 641]
  expect aims(Plane.of(steep).equal_shares([200.0, 600.0])) == [200, 600]
}

type Few = List<(Place, Place)> where 1 <= it.size <= 8

fn pointed(plane: Plane, picks: Few) -> List<Aimed> {
  picks.map(((place, aim)) => plane.point(F64(place), F64(Int(aim).floor_mod(plane.width + 1))))
}

test "the quick sums agree with those that judge a plan" (setup: Setup, picks: Few) {
  plane = Plane.of(setup)
  lamps = pointed(plane, picks)
  lumens = F64(setup.company.lumens)
  lux = judged(setup, lamps)
  for spot, exact in lux {
    expect (plane.level_at(lamps, spot) * lumens).is_near(exact, 1e-6 * exact)
  }

  // The level is that of the middle of the stage, so that some of it's lit and some isn't.
  needed = max(lux[lux.size / 2] * 0.9999, 1e-9)
  stretches = stretch.stretches_where(lux.map(exact => exact >= needed))
  lit = plane.lit(lamps, needed / lumens, 0, plane.width)
  expect lit.count == stretches.sum(one => one.length()) and lit.has_gap() == (stretches.size > 1)
}

test "no rig lights the whole stage to more than the ceiling" (setup: Setup, picks: Few) {
  plane = Plane.of(setup)
  row = picks.map(pick => pick.0).sorted()
  (positions, ceiling) = (row.map(place => F64(place)), plane.ceiling(row, row.size))
  var rigs: List<List<Aimed>> = [pointed(plane, picks), plane.equal_shares(positions)]
  for part in 1..=20 {
    if ceiling > 0.0 and plane.walk_right(positions, ceiling * F64(part) / 19.0, 0) is some(lamps) {
      rigs.push(lamps)
    }
  }

  for lamps in rigs {
    most = plane.most_at_ends(lamps.map(lamp => lamp.position))
    expect min(plane.level_at(lamps, 0), plane.level_at(lamps, plane.width - 1)) <= most
    expect List.filled_by(plane.width, spot => plane.level_at(lamps, spot)).any(at => at <= ceiling)
  }
}

test "a walk isn't given up while lamps that are turned in any way could still light the spot" (
  setup: Setup,
  picks: Few,
) {
  plane = Plane.of(setup)
  lamps = pointed(plane, picks)
  for taken in 1..lamps.size {
    // Each of the lamps ahead begins no further right than the first spot that no beam has reached.
    var unlit: Int = lamps[..taken].map(lamp => lamp.last + 1).max() else 0
    var rigged: List<Aimed> = copy lamps[..taken]
    for lamp in lamps[taken..] {
      furthest = plane.turned(lamp.position, middle_of(unlit), plane.edge).floor()
      rigged.push(plane.point(lamp.position, min(furthest, lamp.aim)))
      unlit = max(unlit, rigged[rigged.size - 1].last + 1)
    }

    ahead = lamps[taken..].map(lamp => lamp.position)
    for spot in [plane.width / 2, plane.width - 1] {
      expect plane.may_still_light(
        lamps[..taken],
        ahead,
        plane.level_at(rigged, spot) * 0.9999,
        spot,
      )
    }
  }
}
