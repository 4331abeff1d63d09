import ./bonding { make_bonds }
import ./samples { even_glass, plate }

// The plate is stretched evenly along x, by this share of the strain that breaks it.
fn stretched(load: F64, share: F64) -> Outlook {
  lattice = plate(3, 2)
  strain = share * even_glass.strength / even_glass.youngs_modulus
  movements = List.filled_by(3 * lattice.sites.size, place => if place % 3 == 0 {
    strain * lattice.position(place / 3).x
  } else {
    0.0
  })

  Outlook { load, movements }
}

fn course_to(share: F64) -> Course {
  bonds = make_bonds(plate(3, 2), even_glass, [], [])
  Course(bonds, even_glass.elasticity(), stretched(1.5, 0.5), stretched(2.0, share))
}

expect course_to(0.9).stop == 2.0
expect course_to(1.5).stop.is_near(1.75, 1e-6)

test "the points move in step with the load" {
  expected = stretched(1.625, 0.75).movements
  var movements = List.filled(expected.size, 9.0)
  course_to(1.5).move_points(1.625, edit movements)
  for place, movement in movements { expect movement.is_near(expected[place], 1e-15) }
}
