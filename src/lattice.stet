// Lays a lattice of equal-sided triangles over an outline, and cuts the holes out of it.

import ./geometry { Bounds, Point, Polygon, Segment }
import ./problem { Problem, check_number, is_positive }

// The distance between rows, in spacings.
pub const row_height: F64 = F64(3).sqrt() / 2.0

// A place in the lattice. Columns are half a spacing apart, and a row uses every other one.
pub data Site { column: Int, row: Int }

pub table Direction | columns: Int | rows: Int {
  east              | 2            | 0
  north_east        | 1            | 1
  north_west        | -1           | 1
}

pub fn Direction.unit(self) -> Point {
  Point { x: F64(@columns) / 2.0, y: F64(@rows) * row_height }
}

// Two neighboring points, by their numbers.
pub data Link { from: Size, to: Size, direction: Direction }

// Points are numbered a row at a time, from the lower left, and links in the order of their starts.
pub data Lattice { spacing: F64, origin: Point, sites: List<Site>, links: List<Link> }

// A point this close to an edge, in spacings, is left out, since rounding would decide its side.
pub const edge_clearance = 1e-6

pub spec fn Lattice.links_every_point(self) -> Bool {
  every point in 0..@sites.size {
    any link in @links { link.from == point or link.to == point }
  }
}

// `max_points` limits the points in the rectangle around the outline.
pub fn Lattice.new(outline: Polygon, holes: [Polygon], spacing: F64, max_points: Int) -> Lattice
    fails Problem {
  claim if succeeds { result.links_every_point() }

  check_number(is_positive(spacing), :spacing)
  outline.check(:outline)
  var lattice = grid_over(outline.bounds(), spacing, max_points)
  lattice = lattice.trimmed(outline, keeps_inside: true)

  // Each hole is tried on the whole sheet, since one that lies in another isn't a mistake.
  for index, hole in holes {
    hole.check(:hole, index)
    if lattice.trimmed(hole, keeps_inside: false).links.size == lattice.links.size {
      fail Problem { part: :hole, index, fault: :misses_lattice }
    }
  }

  for hole in holes { lattice = lattice.trimmed(hole, keeps_inside: false) }
  if lattice.links.is_empty() { fail Problem { part: :outline, fault: :misses_lattice } }
  lattice.without_lone_sites()
}

// Returns the place at a column and a row, which needn't be whole numbers.
pub fn Lattice.place(self, column: F64, row: F64) -> Point {
  Point { x: @origin.x + column * @spacing / 2.0, y: @origin.y + row * @spacing * row_height }
}

pub fn Lattice.position(self, point: Size) -> Point {
  @place(F64(@sites[point].column), F64(@sites[point].row))
}

pub fn Lattice.segment(self, link: Link) -> Segment {
  Segment { from: @position(link.from), to: @position(link.to) }
}

pub fn Lattice.middle(self, link: Link) -> Point { @segment(link).at(0.5) }

// How far a link's middle is from a place, in spacings.
pub fn Lattice.distance(self, link: Link, place: Point) -> F64 {
  @middle(link).distance_to(place) / @spacing
}

// Returns the links whose middles are within `reach` spacings of a place, in order.
pub fn Lattice.links_within(self, reach: F64, place: Point) -> List<Size> {
  claim every index in result {
    index < @links.size and @distance(@links[index], place) <= reach
  }

  // A link starts half a spacing from its middle, and the rest is for rounding.
  margin = reach + 0.6
  (x, y) = ((place.x - @origin.x) / @spacing, (place.y - @origin.y) / @spacing)
  last_row = @sites[@sites.size - 1].row
  bottom = ((y - margin) / row_height).ceil().to_int_clamped(0, last_row)
  top = ((y + margin) / row_height).floor().to_int_clamped(0, last_row)
  var found = List<Size>()
  for row in bottom..=top {
    for index in @links_before(row, 2.0 * (x - margin))..@links_before(row, 2.0 * (x + margin)) {
      if @distance(@links[index], place) <= reach { found.push(index) }
    }
  }

  found
}

// Counts the links that start in an earlier row, or before this column in this one.
fn Lattice.links_before(self, row: Int, column: F64) -> Size {
  @links.partition_point(link => {
    start = @sites[link.from]
    start.row < row or (start.row == row and F64(start.column) < column)
  })
}

// The grid is centered, so that the cells of its points cover the rectangle as nearly as they can.
fn grid_over(bounds: Bounds, spacing: F64, max_points: Int) -> Lattice fails Problem {
  too_fine = Problem { part: :spacing, fault: :too_many_points }
  size = bounds.size()
  columns = (2.0 * size.x / spacing).round().to_int() else fail too_fine
  rows = (size.y / (spacing * row_height)).round().to_int() else fail too_fine
  if columns == 0 or rows == 0 { fail Problem { part: :outline, fault: :misses_lattice } }
  if (i128(columns) * i128(rows) + 1) / 2 > i128(max_points) { fail too_fine }

  var sites = List<Site>(), numbers = Map<Site, Size>()
  for row in 0..rows {
    for column in (row % 2)..columns by 2 {
      numbers[Site { column, row }] = sites.size
      sites.push(Site { column, row })
    }
  }

  var links = List<Link>()
  for from, site in sites {
    for direction in Direction.all {
      neighbor = Site { column: site.column + direction.columns, row: site.row + direction.rows }
      if numbers.get(neighbor) is some(to) { links.push(Link { from, to, direction }) }
    }
  }

  center = bounds.center()
  origin = Point {
    x: center.x - F64(columns - 1) * spacing / 4.0,
    y: center.y - F64(rows - 1) * spacing * row_height / 2.0,
  }

  Lattice { spacing, origin, sites, links }
}

// Keeps what's inside a polygon, or outside. A link that crosses a side goes even if both of its
// ends stay, so that a slit parts the glass however narrow it is.
fn Lattice.trimmed(self, polygon: Polygon, keeps_inside: Bool) -> Lattice {
  // Most points are too far from a hole for it to touch them or their links, so they skip its
  // sides.
  bounds = polygon.bounds(margin: 2.0 * @spacing)
  var sites = List<Site>(), numbers = List<Size?>()
  sites.reserve(@sites.size)
  numbers.reserve(@sites.size)
  for point, site in @sites {
    position = @position(point)
    is_kept = if bounds.contains(position) {
      polygon.contains(position) == keeps_inside
        and not polygon.has_side_within(edge_clearance * @spacing, position)
    } else {
      not keeps_inside
    }

    numbers.push(if is_kept { sites.size } else { none })
    if is_kept { sites.push(site) }
  }

  var links = List<Link>()
  links.reserve(@links.size)
  for link in @links {
    from = numbers[link.from] else continue
    to = numbers[link.to] else continue
    is_cut = bounds.contains(@position(link.from)) and polygon.cuts(@segment(link))
    if not is_cut { links.push(Link { ..link, from, to }) }
  }

  Lattice { spacing: @spacing, origin: @origin, sites, links }
}

// A sharp corner, or a gap between holes, can hold a site that has no link.
fn Lattice.without_lone_sites(self) -> Lattice {
  claim result.links_every_point()

  var is_linked = List.filled(@sites.size, false)
  for done, link in @links {
    invariant every point, is_end in is_linked {
      if is_end {
        any other in @links[..done] { other.from == point or other.to == point }
      }
    }

    is_linked[link.from] = true
    is_linked[link.to] = true
  }

  var sites = List<Site>(), numbers = List<Size>()
  for point, site in @sites {
    invariant every kept in 0..sites.size {
      any earlier in 0..point { is_linked[earlier] and numbers[earlier] == kept }
    }

    numbers.push(sites.size)
    if is_linked[point] { sites.push(site) }
  }

  links = @links.map(link => Link { ..link, from: numbers[link.from], to: numbers[link.to] })
  Lattice { spacing: @spacing, origin: @origin, sites, links }
}
