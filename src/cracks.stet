// Joins broken bonds into cracks, and traces their paths.
//
// A bond parts along the face between its points' cells, which runs from the center of the triangle
// on one side of it to the center of the one on the other. Faces that share a center are joined.

import graph { UnionFind }
import ./bonds { Bond }
import ./geometry { Point }
import ./lattice { Lattice, Link }
import ./springs { face_width }

// A line through the glass, in millimetres. It starts at the end that broke sooner.
pub data CrackPath { points: List<Point> }

// Breaks that touch each other, or that touch the same open flaw.
pub data Crack {
  // Their places in the sheet's list of breaks, ascending.
  breaks: List<Size> = [],
  // The first path goes through the first break, and the others are branches, or leave a flaw's
  // other tips. Each break is on one path.
  paths: List<CrackPath> = [],
  // The length of the paths, which zigzag and so are 15% to 33% longer than a straight line.
  length: F64 = 0.0,
}

// A triangle's center, in thirds of a column and of a row.
data Center { column: Int, row: Int }

data Face { left: Center, right: Center }

// `broken` has the bonds that broke, in order. Cracks are in the order of their first breaks.
pub fn find_cracks(lattice: Lattice, bonds: [Bond], broken: [Size]) -> List<Crack> {
  faces = broken.map(bond => face_of(lattice, bonds[bond].link))
  cuts = bonds.filter(bond => bond.state is :cut).map(bond => face_of(lattice, bond.link))
  roots = first_joined(faces + cuts)

  var cracks = Map<Size, Crack>(), tracer = Tracer(faces)
  for index in 0..faces.size {
    edit crack = cracks.get_or_insert(roots[index], Crack {})
    crack.breaks.push(index)
    crack.length = F64(crack.breaks.size) * face_width * lattice.spacing
    if tracer.is_traced[index] { continue }
    points = tracer.path_through(index)
      .map(center => lattice.place(F64(center.column) / 3.0, F64(center.row) / 3.0))
    crack.paths.push(CrackPath { points })
  }

  cracks.values()
}

fn face_of(lattice: Lattice, link: Link) -> Face {
  from = lattice.sites[link.from]
  (columns, rows) = (link.direction.columns, link.direction.rows)

  // From the bond's middle, each center is half a face away, at right angles to it.
  Face {
    left: Center {
      column: 3 * from.column + 3 * (columns - rows) / 2,
      row: 3 * from.row + (3 * rows + columns) / 2,
    },
    right: Center {
      column: 3 * from.column + 3 * (columns + rows) / 2,
      row: 3 * from.row + (3 * rows - columns) / 2,
    },
  }
}

// Returns, for each face, the first one that a chain of faces joins it to.
fn first_joined(faces: [Face]) -> List<Size> {
  var sets = UnionFind.new(), first_at = Map<Center, Size>()
  for index, face in faces {
    for center in [face.left, face.right] {
      _ = sets.union(index, first_at.get_or_insert(center, index))
    }
  }

  sets.labels(faces.size)
}

type Tracer { faces: List<Face>, faces_at: Map<Center, List<Size>>, is_traced: List<Bool> }

fn Tracer.new(faces: [Face]) -> Tracer {
  var faces_at = Map<Center, List<Size>>()
  for index, face in faces {
    for center in [face.left, face.right] { faces_at.get_or_insert(center, []).push(index) }
  }

  Tracer { faces, faces_at, is_traced: List.filled(faces.size, false) }
}

fn Tracer.path_through(edit self, face: Size) -> List<Center> {
  @is_traced[face] = true
  (left, left_end) = @follow(@faces[face].left, face)
  (right, right_end) = @follow(@faces[face].right, face)
  if left_end < right_end { left.reversed() + right } else { right.reversed() + left }
}

// Goes on from one end of a face, and at a fork takes the way that broke first. Returns the centers
// that it passed, and the face that it ended on.
fn Tracer.follow(edit self, start: Center, first_face: Size) -> (List<Center>, Size) {
  var centers: List<Center> = [start], at = start, last = first_face
  loop {
    ways = @faces_at.get(at) else panic("every face's centers are listed")
    last = ways.first_where(way => not @is_traced[way]) else return (centers, last)
    @is_traced[last] = true
    at = if @faces[last].left == at { @faces[last].right } else { @faces[last].left }
    centers.push(at)
  }
}
