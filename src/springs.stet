// How a bond strains and pulls as its two points move.
//
// A point can move in x and y and can turn, and a bond is three springs, against stretching,
// sliding and bending. Springs against stretching alone would fix Poisson's ratio at 1/3, and would
// leave loose hinges across a finished crack, which never break and so never let the pieces part.
//
// Movements here are in spacings and radians, and forces are in units of the strain that causes
// them.

import ./geometry { Point }
import ./lattice { Direction, Link }

// A list of movements or forces has three numbers for each point: x, y and the turn.
pub const freedoms = 3

// One number for each of a bond's springs: stretching, sliding and bending.
pub type Triple = [F64; 3]

// A spring's strain is the sum of its two points' six movements, each times its weight.
pub type Weights = [F64; 6]

// The width of the face between two points' cells, in spacings.
pub const face_width: F64 = 1.0 / F64(3).sqrt()

// Bending adds at most this share to the tension on a fine flaw. That's as much as it adds around a
// small hole. A bond that bends more is at a corner or a crack, where a flaw may well be shut.
const most_bending = 0.25

// Plane stress, in MPa. Tension is positive.
pub data Stress { xx: F64 = 0.0, yy: F64 = 0.0, xy: F64 = 0.0 }

pub data Elasticity { youngs_modulus: F64, poissons_ratio: F64 }

// With these, the lattice has the glass's Poisson's ratio in every direction.
pub fn Elasticity.stiffnesses(self) -> Triple {
  [1.0, (1.0 - 3.0 * @poissons_ratio) / (1.0 + @poissons_ratio), face_width * face_width / 12.0]
}

// The newtons in a unit of force, for each millimetre of spacing and of thickness.
pub fn Elasticity.force_unit(self) -> F64 { @youngs_modulus / (1.0 - @poissons_ratio) * face_width }

// Returns the strain of a bond in glass that's under `stress`.
pub fn Elasticity.strain_under(self, stress: Stress, direction: Direction) -> Triple {
  xx = (stress.xx - @poissons_ratio * stress.yy) / @youngs_modulus
  yy = (stress.yy - @poissons_ratio * stress.xx) / @youngs_modulus
  xy = (1.0 + @poissons_ratio) * stress.xy / @youngs_modulus
  along = direction.unit()
  shift = Point { x: xx * along.x + xy * along.y, y: xy * along.x + yy * along.y }
  [along.dot(shift), along.cross(shift), 0.0]
}

// Returns the greatest tension on a bond's face, in MPa. It's scaled so that a bond that lies along
// a plain pull has the stress of that pull. A bond that is only compressed has none.
pub fn Elasticity.stress(self, strain: Triple) -> F64 {
  half_tension = (strain[0] + strain[2].abs() * face_width / 2.0) / 2.0
  shear = @stiffnesses()[1] * strain[1]

  // `hypot` is slower, so it's kept for squares that overflow.
  square = half_tension * half_tension + shear * shear
  radius = if square.is_finite() { square.sqrt() } else { half_tension.hypot(shear) }
  @youngs_modulus * (half_tension + radius)
}

// Returns what a fine flaw in the bond feels, in MPa. It leaves out shear, which a push causes just
// as a pull does, and it's negative if the bond is compressed.
pub fn Elasticity.tension(self, strain: Triple) -> F64 {
  @youngs_modulus * (strain[0] + min(strain[2].abs() * face_width / 2.0, most_bending * strain[0]))
}

// Whether this strain opens a fine flaw that leaves its bond this strength.
pub fn Elasticity.opens(self, strain: Triple, strength: F64) -> Bool {
  strain[0] > 0.0 and @tension(strain) > strength
}

// As a strain changes steadily, its tension can only peak on the way where bending reaches its
// most. Returns those two shares of the way, which may be outside it or not be numbers.
pub fn tension_peaks(from: Triple, to: Triple) -> [F64; 2] {
  (most, most_rise) = (most_bending * from[0], most_bending * (to[0] - from[0]))
  (bending, rise) = (from[2] * face_width / 2.0, (to[2] - from[2]) * face_width / 2.0)
  [(most - bending) / (rise - most_rise), -(most + bending) / (rise + most_rise)]
}

pub inline fn weights_of(direction: Direction) -> [Weights; 3] {
  Point { x, y } = direction.unit()
  [[-x, -y, 0.0, x, y, 0.0], [y, -x, -0.5, -y, x, -0.5], [0.0, 0.0, -1.0, 0.0, 0.0, 1.0]]
}

// Returns where a link's six movements are in a list.
pub inline fn places_of(link: Link) -> [Int; 6] {
  (from, to) = (link.from * freedoms, link.to * freedoms)
  [from, from + 1, from + 2, to, to + 1, to + 2]
}

// This and `add_forces` are the inner loops, so they spell out the products with `weights_of`.
pub inline fn strain_of(link: Link, movements: [F64]) -> Triple {
  from = movements[link.from * freedoms..][..freedoms]
  to = movements[link.to * freedoms..][..freedoms]
  along = units[Int(link.direction)]
  shift = Point { x: to[0] - from[0], y: to[1] - from[1] }
  [along.dot(shift), along.cross(shift) - (from[2] + to[2]) / 2.0, to[2] - from[2]]
}

// Adds the forces that a strained bond puts on its points.
pub inline fn add_forces(edit forces: [F64], link: Link, strain: Triple, stiffnesses: Triple) {
  along = units[Int(link.direction)]
  pull = stiffnesses[0] * strain[0]
  shear = stiffnesses[1] * strain[1]
  moment = stiffnesses[2] * strain[2]
  (x, y) = (pull * along.x - shear * along.y, pull * along.y + shear * along.x)
  add_force(edit forces[link.from * freedoms..][..freedoms], x, y, shear / 2.0 + moment)
  add_force(edit forces[link.to * freedoms..][..freedoms], -x, -y, shear / 2.0 - moment)
}

inline fn add_force(edit total: [F64], x: F64, y: F64, moment: F64) {
  total[0] += x
  total[1] += y
  total[2] += moment
}

const units: [Point; 3] = [
  Direction.east.unit(),
  Direction.north_east.unit(),
  Direction.north_west.unit(),
]
