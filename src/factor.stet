// Solves for the movements that a set of forces would cause, by a sparse L D Lᵀ factorization.
//
// The points are eliminated a group at a time, each in a dense matrix of its own (the multifrontal
// method).

import math
import ./lattice { Link }
import ./springs { Weights, freedoms }

// Every movement is tied to the ground by a spring this weak, so that a loose fragment doesn't make
// the matrix singular. That makes the answer slightly wrong, which the caller has to correct for.
pub const tether = 1e-11

// It adds `stiffness` times the outer product of its weights to the matrix.
pub data Spring { link: Link, weights: Weights, stiffness: F64 }

// One group's columns of the factor. An unknown's rank is its place in the order of elimination.
type Front {
  // The ranks of the group's own unknowns, and then of the later ones that they touch, ascending.
  rows: List<Size>,
  // How many of the rows are its own.
  width: Size,
  // The front that owns the first of the other rows.
  parent: Size?,
  // Each own column from the diagonal down, with D's entry in place of L's 1.
  columns: List<F64> = [],
}

pub type Factor { ranks: List<Size>, front_of_rank: List<Size>, fronts: List<Front> }

// `groups` has each point once, in the order to eliminate them.
pub fn Factor.new(groups: [List<Size>], all_springs: [Spring]) -> Factor {
  var ranks = List<Size>.filled(groups.sum(group => group.size) * freedoms, 0)
  var front_of_rank = List<Size>(), fronts = List<Front>()
  for index, group in groups {
    var rows = List<Size>()
    for point in group {
      for freedom in 0..freedoms {
        ranks[point * freedoms + freedom] = front_of_rank.size
        rows.push(front_of_rank.size)
        front_of_rank.push(index)
      }
    }

    fronts.push(Front { width: rows.size, rows, parent: none })
  }

  var factor = Factor { ranks, front_of_rank, fronts }
  factor.eliminate(all_springs)
  factor
}

fn Factor.ranks_of(self, link: Link) -> [Size; 6] {
  places = springs.places_of(link)
  var ranks: [Size; 6] = [0; 6]
  for k in 0..6 { ranks[k] = @ranks[places[k]] }
  ranks
}

fn Factor.first_front(self, link: Link) -> Size {
  @front_of_rank[min(@ranks[link.from * freedoms], @ranks[link.to * freedoms])]
}

// What eliminating a front leaves for its parent: a triangle over its other rows.
data Remainder { rows: List<Size>, triangle: List<F64> }

fn Factor.eliminate(edit self, all_springs: [Spring]) {
  var springs_of = List.filled(@fronts.size, List<Size>())
  for index, spring in all_springs { springs_of[@first_front(spring.link)].push(index) }

  var remainders_of = List.filled(@fronts.size, List<Remainder>())
  var row_of_rank = List<Size>.filled(@ranks.size, 0)
  for index in 0..@fronts.size {
    remainders = replace(edit remainders_of[index], [])
    var rows = copy @fronts[index].rows
    for spring in springs_of[index] { rows.extend(@ranks_of(all_springs[spring].link)) }
    for remainder in remainders { rows.extend(remainder.rows) }
    rows.sort()
    rows.dedup()
    for row, rank in rows { row_of_rank[rank] = row }

    (height, width) = (rows.size, @fronts[index].width)
    var triangle = List.filled(column_start(height, height), 0.0)
    for column in 0..width { triangle[column_start(column, height)] = tether }
    for spring in springs_of[index] {
      places = @ranks_of(all_springs[spring].link).map(rank => row_of_rank[rank])
      add_spring(edit triangle, height, places, all_springs[spring])
    }

    for remainder in remainders {
      places = remainder.rows.map(rank => row_of_rank[rank])
      add_triangle(edit triangle, height, places, remainder.triangle)
    }

    eliminate_columns(edit triangle, height, width)
    own_size = column_start(width, height)
    parent = rows.get(width).map(rank => @front_of_rank[rank])
    if parent is some(above) {
      remainders_of[above].push(Remainder { rows: rows[width..], triangle: triangle[own_size..] })
    }

    @fronts[index] = Front { rows, width, parent, columns: triangle[..own_size] }
  }
}

// A lower triangle is stored a column at a time, each from its diagonal down.
inline fn column_start(column: Int, height: Int) -> Int { column * (2 * height + 1 - column) / 2 }

fn add_spring(edit triangle: [F64], height: Size, places: [Size], spring: Spring) {
  for j, column in places {
    for i, row in places {
      if row < column { continue }
      triangle[column_start(column, height) + row - column] += spring.stiffness * spring.weights[i]
        * spring.weights[j]
    }
  }
}

fn add_triangle(edit triangle: [F64], height: Size, places: [Size], smaller: [F64]) {
  var at = 0
  for j, column in places {
    start = column_start(column, height) - column
    for row in places[j..] {
      triangle[start + row] += smaller[at]
      at += 1
    }
  }
}

// Factors the first `width` columns, and leaves their Schur complement in the rest.
simd fn eliminate_columns(edit triangle: [F64], height: Size, width: Size) {
  for j in 0..height {
    start = column_start(j, height)
    update_column(
      edit triangle[start..start + height - j],
      triangle[..start],
      height,
      min(j, width),
    )
    if j < width {
      scale = 1.0 / triangle[start]
      for edit entry in triangle[start + 1..start + height - j] { entry *= scale }
    }
  }
}

inline fn update_column(edit column: [F64], earlier: [F64], height: Size, count: Size) {
  for k in 0..count {
    end = column_start(k + 1, height)
    other = earlier[end - column.size..end]
    subtract_multiple(edit column, other[0] * earlier[column_start(k, height)], other)
  }
}

inline fn subtract_multiple(edit values: [F64], multiple: F64, other: [F64]) {
  require other.size == values.size

  for i in 0..values.size { values[i] -= multiple * other[i] }
}

// Returns the movements that the forces would cause.
pub fn Factor.solve(self, forces: [F64]) -> List<F64> {
  require forces.size == @ranks.size

  var values = List.filled(forces.size, 0.0), local = List<F64>()
  for place, rank in @ranks { values[rank] = forces[place] }
  for front in @fronts {
    front.gather(values, edit local)
    front.solve_forward(edit local)
    for row, rank in front.rows { values[rank] = local[row] }
  }

  for front in reverse @fronts {
    front.gather(values, edit local)
    front.solve_backward(edit local)
    for row, rank in front.rows[..front.width] { values[rank] = local[row] }
  }

  @ranks.map(rank => values[rank])
}

inline fn Front.gather(self, values: [F64], edit local: List<F64>) {
  local.clear()
  for rank in @rows { local.push(values[rank]) }
}

simd fn Front.solve_forward(self, edit local: [F64]) {
  for j in 0..@width {
    column = @columns[column_start(j, local.size)..column_start(j + 1, local.size)]
    value = local[j]
    subtract_multiple(edit local[j + 1..], value, column[1..])
    local[j] = value / column[0]
  }
}

simd fn Front.solve_backward(self, edit local: [F64]) {
  for j in reverse 0..@width {
    column = @columns[column_start(j, local.size)..column_start(j + 1, local.size)]
    local[j] -= math.dot(column[1..], local[j + 1..])
  }
}

// Takes one of the springs out, which changes only the fronts above its points and so costs far
// less than factoring again. Returns false if rounding has spoiled the factor, which is then of no
// use.
pub fn Factor.remove(edit self, spring: Spring) -> Bool {
  var values = List.filled(@ranks.size, 0.0), local = List<F64>()
  for k, rank in @ranks_of(spring.link) { values[rank] = spring.weights[k] }
  var scale = -spring.stiffness, next: Size? = @first_front(spring.link)
  while next is some(index) {
    edit front = @fronts[index]
    front.gather(values, edit local)
    scale = front.add_outer_product(scale, edit local) else return false
    for row, rank in front.rows { values[rank] = local[row] }
    next = front.parent
  }

  true
}

// This is method C1 of Gill, Golub, Murray and Saunders (1974). It leaves the vector for the fronts
// above in `local`, and returns their scale.
simd fn Front.add_outer_product(edit self, first_scale: F64, edit local: [F64]) -> F64? {
  var scale = first_scale
  for j in 0..@width {
    edit column = @columns[column_start(j, local.size)..column_start(j + 1, local.size)]
    value = local[j]
    pivot = column[0] + scale * value * value

    // In exact arithmetic, no pivot is less than the tether.
    if not (pivot > tether / 2.0) { return none }
    gain = scale * value / pivot
    scale *= column[0] / pivot
    column[0] = pivot
    subtract_multiple(edit local[j + 1..], value, column[1..])
    subtract_multiple(edit column[1..], -gain, local[j + 1..])
  }

  scale
}
