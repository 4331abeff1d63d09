// Orders the lattice's points by nested dissection, which keeps the stiffness matrix's factor
// sparse.

import ./lattice { Site }

const largest_undivided = 4

// Returns the points in groups. A line of points that parts a region comes after both of its sides.
pub fn dissect(sites: [Site]) -> List<List<Size>> {
  var groups = List<List<Size>>()
  divide(sites, List.filled_by(sites.size, point => point), edit groups)
  groups
}

// Each side has at most half of the points, so this goes only about log2(n) deep.
fn divide(sites: [Site], points: List<Size>, edit groups: List<List<Size>>) {
  if points.is_empty() { return }
  if points.size <= largest_undivided {
    groups.push(points)
    return
  }

  // No link jumps a row, or a pair of columns.
  by_row = split(points, point => sites[point].row)
  by_column = split(points, point => sites[point].column / 2)
  best = if by_row.line.size <= by_column.line.size { by_row } else { by_column }
  divide(sites, best.before, edit groups)
  divide(sites, best.after, edit groups)
  groups.push(best.line)
}

data Split { before: List<Size>, line: List<Size>, after: List<Size> }

fn split(points: [Size], line_of: fn(Size) -> Int) -> Split {
  var lines = points.map(line_of)
  lines.sort_by_int(line => line)
  middle = lines[lines.size / 2]
  Split {
    before: points.filter(point => line_of(point) < middle),
    line: points.filter(point => line_of(point) == middle),
    after: points.filter(point => line_of(point) > middle),
  }
}
