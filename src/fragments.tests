import random
import ./bonding { make_bonds }
import ./samples { even_glass, flaw, plate }

test "a cut right across leaves two pieces, and one that stops short leaves one" {
  lattice = plate(10, 7)
  pieces = find_fragments(lattice, make_bonds(lattice, even_glass, [flaw(3, -1, 3, 8)], [])).pieces
  expect pieces.map(piece => piece.point_count) == [24, 56]
  expect pieces[0].area.is_near(21.0, 0.3) and pieces[1].area.is_near(49.0, 0.6)
  expect pieces[1].center.x.is_near(6.5, 1e-12) and pieces[1].center.y.is_near(3.5, 1e-12)
  expect find_fragments(
    lattice,
    make_bonds(lattice, even_glass, [flaw(3, -1, 3, 6)], []),
  ).pieces.size == 1
}

fn reachable(bonds: [Bond], start: Size) -> Set<Size> {
  var reached = Set.of([start])
  loop {
    before = reached.size
    for bond in bonds {
      if bond.state is :intact and (reached.has(bond.link.from) or reached.has(bond.link.to)) {
        reached.extend([bond.link.from, bond.link.to])
      }
    }

    if reached.size == before { return reached }
  }
}

test "a point's fragment is what unbroken bonds lead to from it" (seed: u32) {
  var rng = random.new(seed)
  lattice = plate(5, 4)
  share = rng.float()
  bonds = make_bonds(lattice, even_glass, [], [])
    .map(bond => Bond { ..bond, state: if rng.chance(share) { :broken } else { :intact } })
  fragments = find_fragments(lattice, bonds)
  expect fragments.pieces.sum(piece => piece.point_count) == lattice.sites.size
  for point, piece in fragments.of_point {
    reached = reachable(bonds, point)
    expect fragments.pieces[piece].point_count == reached.size
    expect every other, its_piece in fragments.of_point {
      (its_piece == piece) == reached.has(other)
    }
  }
}

test "a bent cut right across parts the sheet, however near a point it bends" (seed: u32) {
  var rng = random.new(seed)
  lattice = plate(5, 4)
  near = lattice.position(each(0, 1, 5, 6))
  (x, y) = (near.x + 1e-16 * rng.normal(), near.y + 1e-16 * rng.normal())
  flaws = [flaw(9, 2.0 + rng.float(), x, y), flaw(x, y, 2.0 + rng.float(), 9)]
  pieces = find_fragments(lattice, make_bonds(lattice, even_glass, flaws, [])).of_point

  // The cut passes between the right edge's lowest and highest points.
  expect pieces[4] != pieces[pieces.size - 1]
}

test "cuts from opposite edges along a column of points leave two pieces" {
  lattice = plate(10, 7)
  middle = lattice.position(43)
  overlap = each(0.0, 2.0)
  flaws = [
    flaw(middle.x, -1, middle.x, middle.y + overlap),
    flaw(middle.x, 8, middle.x, middle.y - overlap),
  ]

  expect find_fragments(lattice, make_bonds(lattice, even_glass, flaws, [])).pieces.size == 2
}
