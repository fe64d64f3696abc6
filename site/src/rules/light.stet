// How much light reaches a face.
import math { pi }
import ./setup { Company, Setup }
import ./space { Point }

part light_proofs

// A beam is brightest on its axis, and fades like a bell curve. As on a lamp's data sheet, its edge
// is where it has faded to half. `peak` is the candela on its axis for each of the lamp's lumens.
pub data Beam { half_angle: F64, peak: F64 }

pub fn Beam.of(company: Company) -> Beam {
  half_angle = F64(company.beam_angle).to_radians() / 2.0
  Beam { half_angle, peak: 1.0 / lumens_per_candela(half_angle) }
}

fn fade(off_axis: F64, half_angle: F64) -> F64 { (-(off_axis / half_angle).powi(2)).exp2() }

// Adds up the beam in thin rings, out to where it has all but faded away.
fn lumens_per_candela(half_angle: F64) -> F64 {
  rings = 64
  ring_width = min(4.0 * half_angle, pi) / F64(rings)
  var total = 0.0
  for ring in 0..rings {
    off_axis = (F64(ring) + 0.5) * ring_width
    total += fade(off_axis, half_angle) * 2.0 * pi * off_axis.sin() * ring_width
  }

  total
}

// `stand` counts from 0 on the left, `aim` is the face that the lamp points at, and `axis` is the
// direction to that face.
pub type Lamp {
  pub readonly stand: Int,
  pub readonly at: Point,
  pub readonly aim: Point,
  pub readonly axis: Point,
}
  claim identical(@axis, (@aim - @at).normalize_or_zero())

pub fn Lamp.new(stand: Int, at: Point, aim: Point) -> Lamp {
  Lamp { stand, at, aim, axis: (aim - at).normalize_or_zero() }
}

// The angle below level, in radians. It's negative for a lamp that points up.
pub fn Lamp.tilt(self) -> F64 { (-@axis.z).asin() }

// The angle to the right of straight ahead, in radians.
pub fn Lamp.pan(self) -> F64 { @axis.x.atan2(@axis.y) }

pub fn Lamp.off_axis(self, point: Point) -> F64 {
  @axis.dot((point - @at).normalize_or_zero()).clamp(-1.0, 1.0).acos()
}

// The x at which a ray meets the actors' line, if it's this many radians to the right of the axis.
pub fn Lamp.lands_at(self, setup: Setup, angle: F64) -> F64 {
  reach = space.reach(setup)
  @at.x + reach * ((@aim.x - @at.x).atan2(reach) + angle).tan()
}

// Lamps that are lower than the stage can't shine through its front. They're all at one height and
// distance, so it hides the faces from all of them or from none.
pub fn are_faces_hidden(setup: Setup) -> Bool {
  hall = setup.hall
  (hall.stage_height - hall.stand_height) * hall.actors_depth
    > setup.company.face_height * hall.distance
}

// The light on a face that looks out at the audience. `lux` comes from inside the lamps' cones, and
// `spill` from outside them. Some lamps have next to no spill, so a plan never counts on it.
pub data Reading { lux: F64 = 0.0, spill: F64 = 0.0 }

// The light is added up for lamps of one lumen, and this comes last. So not even rounding can give
// a face less from brighter lamps.
fn Reading.at_brightness(self, company: Company) -> Reading {
  Reading { lux: F64(company.lumens) * @lux, spill: F64(company.lumens) * @spill }
}

// What one lumen gives a face at the end of `ray`.
fn Beam.lux(self, ray: Point, off_axis: F64) -> F64 {
  candela = @peak * fade(off_axis, @half_angle)
  facing = ray.y / ray.length()
  candela * facing / ray.length_squared()
}

fn Lamp.reading(self, beam: Beam, face: Point) -> Reading {
  off_axis = @off_axis(face)
  lux = beam.lux(face - @at, off_axis)
  if off_axis <= beam.half_angle { Reading { lux } } else { Reading { spill: lux } }
}

pub fn measure(setup: Setup, beam: Beam, lamps: [Lamp], face: Point) -> Reading {
  if are_faces_hidden(setup) { return Reading {} }
  add_up(beam, lamps, face).at_brightness(setup.company)
}

fn add_up(beam: Beam, lamps: [Lamp], face: Point) -> Reading {
  var total = Reading {}
  for lamp in lamps {
    reading = lamp.reading(beam, face)
    total.lux += reading.lux
    total.spill += reading.spill
  }

  total
}

// No face on the line from `left` to `right` gets less than this. Along the line, each lamp's light
// rises to one peak and falls away, so it's least at one of the two ends.
pub fn least_between(
  setup: Setup,
  beam: Beam,
  lamps: [Lamp],
  left: Point,
  right: Point,
) -> Reading {
  if are_faces_hidden(setup) { return Reading {} }
  add_up_least(beam, lamps, left, right).at_brightness(setup.company)
}

fn add_up_least(beam: Beam, lamps: [Lamp], left: Point, right: Point) -> Reading {
  edge_cosine = beam.half_angle.cos()
  var least = Reading {}
  for lamp in lamps {
    // Most lamps point elsewhere, and this skips them without working out an angle.
    if lamp.points_near(left, edge_cosine) and lamp.points_near(right, edge_cosine) {
      least.lux += min(lamp.reading(beam, left).lux, lamp.reading(beam, right).lux)
    }
  }

  least
}

// A lamp that may stand anywhere from `left` to `right`, and be turned as far as either.
pub data Sweep { left: Lamp, right: Lamp }

// Wherever the lamps are in their sweeps, this face gets no more than this.
pub fn most_from(setup: Setup, beam: Beam, sweeps: [Sweep], face: Point) -> Reading {
  if are_faces_hidden(setup) { return Reading {} }
  add_up_most(beam, sweeps, face).at_brightness(setup.company)
}

fn add_up_most(beam: Beam, sweeps: [Sweep], face: Point) -> Reading {
  edge_cosine = beam.half_angle.cos()
  var most = Reading {}
  for Sweep { left, right } in sweeps {
    can_aim_at_it = left.aim.x <= face.x <= right.aim.x
    nearer = if face.x < left.aim.x { left } else { right }
    if can_aim_at_it or nearer.points_near(face, edge_cosine) {
      closest = Point { ..left.at, x: min(max(face.x, left.at.x), right.at.x) }
      most.lux += beam.lux(face - closest, if can_aim_at_it { 0.0 } else { nearer.off_axis(face) })
    }
  }

  most
}

// Whether the angle between the lamp's axis and the point is at most the one with this cosine.
pub fn Lamp.points_near(self, point: Point, cosine: F64) -> Bool {
  ray = point - @at
  @axis.dot(ray) >= cosine * ray.length()
}

pub fn Reading.is_in_beam(self) -> Bool { @lux > 0.0 }
pub fn Reading.is_lit(self, company: Company) -> Bool { @lux >= F64(company.lux_needed) }

// Whether a face is lit if it gets this many lux for each lumen of a lamp.
pub fn is_enough(company: Company, level: F64) -> Bool {
  Reading { lux: level }.at_brightness(company).is_lit(company)
}

// How much of the actors' line is inside the beam of a lamp that points straight ahead.
pub fn patch_width(setup: Setup, beam: Beam) -> F64 {
  2.0 * space.reach(setup) * beam.half_angle.tan()
}
