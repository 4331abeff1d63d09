// Sorts the lattice's points into the pieces that unbroken bonds hold together.

import graph { UnionFind }
import ./bonds { Bond }
import ./geometry { Point }
import ./lattice { Lattice, row_height }

// `area` is in square millimetres, and `center` is where its centroid was before anything moved.
pub data Piece { point_count: Size, area: F64, center: Point }

// `of_point` has each lattice point's index in `pieces`, which are in order of their first points.
pub data Fragments { of_point: List<Size>, pieces: List<Piece> }

// Whether no unbroken bond joins two points that have different labels.
pub spec fn respects(labels: [Size], bonds: [Bond]) -> Bool {
  every bond in bonds {
    if bond.state == :intact { labels.get(bond.link.from) == labels.get(bond.link.to) }
  }
}

// Whether points that share a label in `fine` share one in `coarse` too.
pub spec fn refines(fine: [Size], coarse: [Size]) -> Bool {
  every a in 0..fine.size {
    every b in 0..fine.size {
      if fine[a] == fine[b] { coarse.get(a) == coarse.get(b) }
    }
  }
}

// Whether these are the groups that chains of unbroken bonds join: no such bond runs between two of
// them, and none can be divided without cutting one.
pub spec fn are_joined_groups(labels: [Size], bonds: [Bond]) -> Bool {
  respects(labels, bonds) and every other: List<Size> {
    if respects(other, bonds) { refines(labels, other) }
  }
}

pub spec fn Fragments.are_those_of(self, point_count: Int, bonds: [Bond]) -> Bool {
  @of_point.size == point_count
    and (every piece in @of_point { piece < @pieces.size })
    and (every index, piece in @pieces { 1 <= piece.point_count == @of_point.count_of(index) })
    and are_joined_groups(@of_point, bonds)
}

pub fn find_fragments(lattice: Lattice, bonds: [Bond]) -> Fragments {
  require every bond in bonds {
    bond.link.from < lattice.sites.size and bond.link.to < lattice.sites.size
  }

  claim result.are_those_of(lattice.sites.size, bonds)

  (of_point, members) = number_pieces(first_points(lattice.sites.size, bonds))
  Fragments { of_point, pieces: members.map(points => measure(lattice, points)) }
}

// Returns the first point of each point's fragment.
fn first_points(point_count: Size, bonds: [Bond]) -> List<Size> {
  require every bond in bonds { bond.link.from < point_count and bond.link.to < point_count }
  claim result.size == point_count and are_joined_groups(result, bonds)
  claim every point, first in result { first <= point and result[first] == first }

  var sets = UnionFind.new()
  for index, bond in bonds {
    invariant every done in bonds[..index] {
      if done.state == :intact {
        sets.smallest_in_set(done.link.from) == sets.smallest_in_set(done.link.to)
      }
    }

    invariant every other: List<Size> {
      if respects(other, bonds) {
        every point in 0..point_count { other.get(sets.smallest_in_set(point)) == other.get(point) }
      }
    }

    if bond.state is :intact { _ = sets.union(bond.link.from, bond.link.to) }
  }

  sets.labels(point_count)
}

// Returns each point's piece, and each piece's points.
fn number_pieces(firsts: [Size]) -> (List<Size>, List<List<Size>>) {
  proved require every point, first in firsts { first <= point and firsts[first] == first }
  claim result.0.size == firsts.size and refines(result.0, firsts) and refines(firsts, result.0)
  claim every piece in result.0 { piece < result.1.size }
  claim every piece, points in result.1 { 1 <= points.size == result.0.count_of(piece) }

  var of_point = List<Size>(), members = List<List<Size>>()
  for point, first in firsts {
    invariant every piece in of_point { piece < members.size }

    // Renumbering neither merges two groups nor divides one.
    invariant every a in 0..point {
      every b in 0..point { (of_point[a] == of_point[b]) == (firsts[a] == firsts[b]) }
    }

    if first == point { members.push([]) }
    piece = if first == point { members.size - 1 } else { of_point[first] }
    of_point.push(piece)
    members[piece].push(point)
  }

  (of_point, members)
}

fn measure(lattice: Lattice, points: [Size]) -> Piece {
  count = F64(points.size)
  column = F64(points.sum(point => lattice.sites[point].column)) / count
  row = F64(points.sum(point => lattice.sites[point].row)) / count
  area = count * lattice.spacing * lattice.spacing * row_height
  Piece { point_count: points.size, area, center: lattice.place(column, row) }
}
