// What several modules' tests start from.

import ./bonding { Flaw }
import ./geometry { Point, Polygon, Segment }
import ./glass { Glass }
import ./lattice { Lattice }
import ./panel { Panel }
import ./rig { Grip, Hold }

// Every bond of it has the same strength.
pub const even_glass = Glass {
  thickness: 0.5,
  youngs_modulus: 70_000.0,
  poissons_ratio: 0.22,
  strength: 100.0,
  weibull_modulus: F64.infinity(),
  seed: 0,
}

pub const tough_plate = Panel {
  outline: Polygon.rectangle(0, 0, 20, 10),
  glass: Glass { ..even_glass, strength: 1000.0, toughness: 0.75 },
  spacing: 1.0,
}

pub fn plate(width: F64, height: F64, holes: [Polygon] = []) -> Lattice {
  Lattice(Polygon.rectangle(0, 0, width, height), holes, 1.0, 100_000)
}

pub fn flaw(x: F64, y: F64, to_x: F64, to_y: F64, strength_left: F64 = 0.0) -> Flaw {
  Flaw { line: Segment { from: Point { x, y }, to: Point { x: to_x, y: to_y } }, strength_left }
}

// Grips a millimetre at each end of a plate.
pub fn end_grips(width: F64, height: F64, hold: Hold) -> List<Grip> {
  [0.0, width].map(x => Grip {
    region: Polygon.rectangle(x - 1.0, -1, x + 1.0, height + 1.0),
    hold,
    pivot: Point { x, y: height / 2.0 },
  })
}

// About the origin, counterclockwise.
pub fn turned_point(x: F64, y: F64, degrees: F64) -> Point {
  (cos, sin) = (degrees.to_radians().cos(), degrees.to_radians().sin())
  Point { x: x * cos - y * sin, y: x * sin + y * cos }
}

pub fn turned(polygon: Polygon, degrees: F64) -> Polygon {
  Polygon { corners: polygon.corners.map(at => turned_point(at.x, at.y, degrees)) }
}
