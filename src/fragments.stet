// Sorts the lattice's points into the pieces that unbroken bonds hold together.

import graph { UnionFind }
import ./bonds { Bond }
import ./geometry { Point }
import ./lattice { Lattice, row_height }

// `area` is in square millimetres, and `center` is where its centroid was before anything moved.
pub data Piece { point_count: Size, area: F64, center: Point }

// `of_point` has each lattice point's index in `pieces`, which are in order of their first points.
pub data Fragments { of_point: List<Size>, pieces: List<Piece> }

pub fn find_fragments(lattice: Lattice, bonds: [Bond]) -> Fragments {
  var sets = UnionFind.new()
  for bond in bonds {
    if bond.state is :intact { _ = sets.union(bond.link.from, bond.link.to) }
  }

  // A set's root is its first point.
  var of_point = List<Size>(), members = List<List<Size>>()
  for point, root in sets.labels(lattice.sites.size) {
    if root == point { members.push([]) }
    piece = if root == point { members.size - 1 } else { of_point[root] }
    of_point.push(piece)
    members[piece].push(point)
  }

  Fragments { of_point, pieces: members.map(points => measure(lattice, points)) }
}

fn measure(lattice: Lattice, points: [Size]) -> Piece {
  count = F64(points.size)
  column = F64(points.sum(point => lattice.sites[point].column)) / count
  row = F64(points.sum(point => lattice.sites[point].row)) / count
  area = count * lattice.spacing * lattice.spacing * row_height
  Piece { point_count: points.size, area, center: lattice.place(column, row) }
}
