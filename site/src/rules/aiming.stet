// Aims lamps that stand at given positions. A search tries many thousands of rigs, so this has its
// own quick sums for the light. It only proposes, and light.stet judges whatever goes in a plan.
//
// Lengths are centimeters on the sheet's tape, and a *level* is the lux for each lumen of a lamp.
// `positions` has an entry for each lamp, so lamps that share a stand repeat its place.
import ./light { Beam }
import ./setup { Place, Setup }
import ./space

pub type Spot = Int where 0 <= it <= 2400

// The plane that holds the row of lamps and the faces, which are `reach` apart. It knows nothing of
// the lamps' brightness. A face on a beam's axis gets `strength` over the cube of the throw, and
// `edge` is the tangent of the beam's half angle.
pub data Plane { width: Spot where it >= 100, reach: F64, beam: Beam, edge: F64, strength: F64 }

pub fn Plane.of(setup: Setup) -> Plane {
  beam = Beam.of(setup.company)
  run = F64(setup.hall.distance + setup.hall.actors_depth)
  Plane {
    width: setup.hall.stage_width,
    reach: space.reach(setup) * 100.0,
    beam,
    edge: beam.half_angle.tan(),
    strength: if light.are_faces_hidden(setup) { 0.0 } else { beam.peak * run * 10_000.0 },
  }
}

// A lamp at `position` that points at `aim`, which is `angle` to the right. Its beam holds the
// spots from `first` to `last`.
pub data Aimed { position: F64, aim: F64, angle: F64, first: Spot, last: Int where -1 <= it < 2400 }

// A spot that's right on a beam's edge counts as inside, however the sums round.
const edge_slack = 1e-6

pub fn Plane.point(self, position: F64, aim: F64) -> Aimed {
  left = @turned(position, aim, -@edge) - 0.5 - edge_slack
  right = @turned(position, aim, @edge) - 0.5 + edge_slack
  Aimed {
    position,
    aim,
    angle: @slope(position, aim).atan(),
    first: left.ceil().to_int_clamped(0, @width),
    last: right.floor().to_int_clamped(-1, @width - 1),
  }
}

// The tangent of the angle from straight ahead to x.
fn Plane.slope(self, position: F64, x: F64) -> F64 { (x - position) / @reach }

// Where the ray to x lands if it's turned right by the angle with this tangent. One that ends up a
// right angle or more from straight ahead never meets the line.
fn Plane.turned(self, position: F64, x: F64, tangent: F64) -> F64 {
  slope = @slope(position, x)
  if slope * tangent >= 1.0 { return tangent * F64.infinity() }
  position + @reach * (slope + tangent) / (1.0 - slope * tangent)
}

// Where a beam's right edge lands, if its left edge is at x.
fn Plane.far_edge(self, position: F64, x: F64) -> F64 {
  @turned(position, @turned(position, x, @edge), @edge)
}

fn middle_of(spot: Int) -> F64 { F64(spot) + 0.5 }

// The level at x from a lamp that points straight at it.
fn Plane.on_axis(self, position: F64, x: F64) -> F64 {
  aside = x - position
  squared = aside * aside + @reach * @reach
  @strength / (squared * squared.sqrt())
}

const ln_2 = 2.0.ln()

// How much of that a ray inside the beam gets, if it's `angle` to the right.
fn Plane.fade(self, lamp: Aimed, angle: F64) -> F64 {
  off_axis = (angle - lamp.angle) / @beam.half_angle
  (-ln_2 * off_axis * off_axis).exp()
}

fn Plane.level_from(self, lamp: Aimed, spot: Int) -> F64 {
  x = middle_of(spot)
  @on_axis(lamp.position, x) * @fade(lamp, @slope(lamp.position, x).atan())
}

// Faint lamps are often piled up with one position or even one aim, so each reuses what it can from
// the one before.
fn Plane.level_at(self, lamps: [Aimed], spot: Int) -> F64 {
  x = middle_of(spot)
  var total = 0.0, position = F64.infinity(), aim = F64.infinity()
  var angle = 0.0, at_best = 0.0, level = 0.0
  for lamp in lamps {
    if not lamp.first <= spot <= lamp.last { continue }
    if lamp.position != position {
      (angle, at_best) = (@slope(lamp.position, x).atan(), @on_axis(lamp.position, x))
    }

    if lamp.position != position or lamp.aim != aim { level = at_best * @fade(lamp, angle) }
    (position, aim) = (lamp.position, lamp.aim)
    total += level
  }

  total
}

// A beam fades to no less than half, which often settles this without working out an angle.
fn Plane.is_lit(self, lamps: [Aimed], level: F64, spot: Int) -> Bool {
  var at_best = 0.0, position = F64.infinity(), one = 0.0
  for lamp in lamps {
    if not lamp.first <= spot <= lamp.last { continue }
    if lamp.position != position {
      (position, one) = (lamp.position, @on_axis(lamp.position, middle_of(spot)))
    }

    at_best += one
  }

  at_best >= level and (at_best / 2.0 >= level or @level_at(lamps, spot) >= level)
}

// The first spot from `from` that's under the level, or else `to`. It looks only where a beam
// begins or ends, and so can miss a dip between two beams that overlap.
pub fn Plane.next_dark(self, lamps: [Aimed], level: F64, from: Spot, to: Spot) -> Spot {
  var lit = from
  while lit < to and @is_lit(lamps, level, lit) {
    var end = to - 1
    for lamp in lamps {
      edge = if lamp.first > lit { lamp.first - 1 } else { lamp.last }
      if lit <= edge < end { end = edge }
    }

    if not @is_lit(lamps, level, end) { return @fades_at(lamps, level, lit, end) }
    lit = end + 1
  }

  lit
}

fn Plane.fades_at(self, lamps: [Aimed], level: F64, lit: Spot, dark: Spot) -> Spot {
  decreases max(dark - lit, 0)

  if dark - lit <= 1 { return dark }
  middle = (lit + dark) / 2
  if @is_lit(lamps, level, middle) {
    @fades_at(lamps, level, middle, dark)
  } else {
    @fades_at(lamps, level, lit, middle)
  }
}

// How a walk aims its first lamp. If the stage's end takes two lamps to light, one that points
// straight at it lets the next turn further away.
pub type Start = turned | at_end

// Tries to light the stage to the level, but for a margin at each end, with a lamp at each of the
// positions in turn. Each is turned as far right as still lights the first dark spot, and where one
// is too faint, several do that together.
pub fn Plane.walk_right(
  self,
  positions: [F64],
  level: F64,
  margin: Spot,
  start: Start = :turned,
) -> List<Aimed>? {
  require margin <= @width
  claim if result is some(lamps) { lamps.size == positions.size }

  end = @width - margin
  var lamps = List<Aimed>(), spot = margin
  if start == :at_end {
    lamps.push(@point(try positions.first(), F64(margin)))
    if not @may_still_light(lamps, positions[1..], level, end - 1) { return none }
    spot = @next_dark(lamps, level, spot, end)
  }

  while spot < end {
    // The spot is dark, so it takes at least one more lamp.
    decreases positions.size - lamps.size

    x = middle_of(spot)
    lacking = level - @level_at(lamps, spot)
    var at_best = @on_axis(try positions.get(lamps.size), x), taken: Int = lamps.size + 1
    while at_best < lacking {
      at_best += @on_axis(try positions.get(taken), x)
      taken += 1
    }

    spare = at_best / lacking
    turn = if spare >= 2.0 { @edge } else { (@beam.half_angle * spare.log2().sqrt()).tan() }
    for position in positions[lamps.size..taken] {
      aim = min(max(@turned(position, x, turn).floor(), F64(spot)), F64(end))
      lamps.push(@point(position, aim))
    }

    if not @may_still_light(lamps, positions[taken..], level, end - 1) { return none }
    spot = @next_dark(lamps, level, spot, end)
  }

  for position in positions[lamps.size..] { lamps.push(@point(position, F64(end))) }
  lamps
}

// Whether a walk that has aimed these lamps could still light the spot, with more at the positions
// `ahead`. It's only a quick way to give up, so it supposes that no beam of those fades.
fn Plane.may_still_light(self, lamps: [Aimed], ahead: [F64], level: F64, spot: Int) -> Bool {
  if ahead.is_empty() { return @is_lit(lamps, level, spot) }
  x = middle_of(spot)
  var unlit = 0.0, at_best = 0.0
  for lamp in lamps {
    unlit = max(unlit, middle_of(lamp.last + 1))
    if lamp.last >= spot { at_best += @on_axis(lamp.position, x) }
  }

  for position in ahead {
    unlit = @far_edge(position, unlit) + 1.0 + edge_slack
    if unlit > x { at_best += @on_axis(position, x) }
  }

  at_best >= level
}

// The same from the other end, so the last of the positions comes first.
pub fn Plane.walk_left(
  self,
  positions: [F64],
  level: F64,
  margin: Spot,
  start: Start = :turned,
) -> List<Aimed>? {
  require margin <= @width

  width = F64(@width)
  mirrored = try @walk_right(
    positions.reversed().map(position => width - position),
    level,
    margin,
    start: start,
  )
  mirrored.map(lamp => @point(width - lamp.position, width - lamp.aim))
}

// A walk's rig can give this many times the level that it was aimed for, by trial on many halls.
// Aims are whole centimeters, and a lamp adds to the light of those that were aimed before it,
// above all if its beam takes in the whole stage.
pub fn Plane.overshoot(self, positions: [F64]) -> F64 {
  if positions.any(position => @far_edge(position, 0.0) >= F64(@width)) { 1.35 } else { 1.1 }
}

// Gives each lamp an equal share of the stage. Lamps at one position divide their shares' angle
// equally, as they do in a hall without places.
pub fn Plane.equal_shares(self, positions: [F64]) -> List<Aimed> {
  share = F64(@width) / F64(positions.size)
  List.filled_by(positions.size, index => {
    position = positions[index]
    (first, sharing) =
      (positions.count(other => other < position), positions.count(other => other == position))
    left = @slope(position, F64(first) * share).atan()
    right = @slope(position, F64(first + sharing) * share).atan()
    angle = left + (right - left) * (F64(index - first) + 0.5) / F64(sharing)
    @point(position, (position + @reach * angle.tan()).round())
  })
}

// How many spots are lit. They're all from `from` up to `to`.
pub data Lit { count: Spot = 0, from: Spot = 0, to: Spot = 0 }

pub fn Lit.is_one_stretch(self) -> Bool { @count > 0 and not @has_gap() }
pub fn Lit.has_gap(self) -> Bool { @count < @to - @from }

// Counts the spots from `from` up to `to` that are at the level or over it.
pub fn Plane.lit(self, lamps: [Aimed], level: F64, from: Spot, to: Spot) -> Lit {
  require from < to
  decreases to - from
  claim result.count <= to - from

  if @least_between(lamps, from, to - 1) >= level { return Lit { count: to - from, from, to } }
  if to - from == 1 or @most_between(lamps, from, to - 1) < level { return Lit {} }
  middle = (from + to) / 2
  (left, right) = (@lit(lamps, level, from, middle), @lit(lamps, level, middle, to))
  if left.count == 0 { return right }
  if right.count == 0 { return left }
  Lit { count: left.count + right.count, from: left.from, to: right.to }
}

// Each lamp's light rises to one peak and falls away, so it's least at one of the two ends.
fn Plane.least_between(self, lamps: [Aimed], first: Int, last: Int) -> F64 {
  var total = 0.0
  for lamp in lamps {
    if lamp.first <= first and last <= lamp.last {
      total += min(@level_from(lamp, first), @level_from(lamp, last))
    }
  }

  total
}

fn Plane.most_between(self, lamps: [Aimed], first: Int, last: Int) -> F64 {
  var total = 0.0
  for lamp in lamps {
    (left, right) = (middle_of(max(first, lamp.first)), middle_of(min(last, lamp.last)))
    if left > right { continue }
    total += @on_axis(lamp.position, min(max(lamp.position, left), right))
      * @fade(lamp, @slope(lamp.position, min(max(lamp.aim, left), right)).atan())
  }

  total
}

// Inside its edges, a beam averages this much of its peak.
const mean_fade = 0.81
const samples = 8

// How far a face is from the nearest place in the row, on average.
pub fn Plane.mean_throw(self, row: [Place]) -> F64 {
  var total = 0.0
  for sample in 0..samples {
    x = (F64(sample) + 0.5) * F64(@width) / F64(samples)
    aside = x - F64(nearest(row, x))
    total += (aside * aside + @reach * @reach).sqrt()
  }

  total / F64(samples)
}

// However `count` lamps share this row and are aimed, some face gets no more than this level.
// A beam has only so much light to spread along the line, and more of it is lost on a longer throw.
// The throws are only sampled, so it's given some slack.
pub fn Plane.ceiling(self, row: [Place], count: Int) -> F64 {
  along_line = mean_fade * 2.0 * @beam.half_angle * @strength / (@reach * @mean_throw(row))
  var level = 1.05 * along_line / F64(@width)
  for x in [0.5, F64(@width) / 2.0, F64(@width) - 0.5] {
    level = min(level, 1.05 * @on_axis(F64(nearest(row, x)), x))
  }

  level * F64(count)
}

// With a lamp at each of these positions, one end of the stage gets no more than this level.
pub fn Plane.most_at_ends(self, positions: [F64]) -> F64 {
  var left = 0.0, right = 0.0
  for position in positions {
    left += @on_axis(position, middle_of(0))
    right += @on_axis(position, middle_of(@width - 1))
  }

  // The sums that judge a plan round differently.
  1.0001 * min(left, right)
}

pub fn nearest(row: [Place], x: F64) -> Place {
  var best = row[0]
  for place in row {
    if (F64(place) - x).abs() < (F64(best) - x).abs() { best = place }
  }

  best
}
