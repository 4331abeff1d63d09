// Scatters a finish's flaws along the glass's edge.
//
// The seed gives each finish an endless row of flaws on every line in the plane, and a stretch of
// edge has those that lie on it. So neither the lattice nor the rest of the edge can change them.

import random
import ./edge { Edge, Line, Stretch }
import ./geometry { Point, Polygon }
import ./problem { Problem, check_number, is_zero_or_more }

// Scatters fine flaws at random along all of the glass's edge that's in `region` or on its border.
pub data Finish {
  region: Polygon,
  // On average.
  flaws_per_mm: F64,
  // In millimetres, and at most the spacing.
  median_depth: F64,
  // The standard deviation of the depths' natural logarithms.
  spread: F64,
}

pub data DrawnFlaw { finish: Size, stretch: Stretch, at: Point, depth: F64 }

// Returns the flaws of each finish in turn. The spacing only decides what's refused.
pub fn draw_flaws(
  edge: Edge,
  finishes: [Finish],
  seed: Int,
  spacing: F64,
  max_flaws: Int,
) -> List<DrawnFlaw> fails Problem {
  claim if succeeds {
    every flaw in result { 0.0 < flaw.depth <= spacing }
  }

  var drawn = List<DrawnFlaw>(), expected = 0.0
  for index, finish in finishes {
    finish.region.check(:finish, index)
    check_number([finish.flaws_per_mm, finish.spread].all(is_zero_or_more), :finish, index)
    check_number(0.0 < finish.median_depth <= spacing, :finish, index)
    parts = edge.stretches.flat_map(stretch => stretch.parts_in(finish.region))
    if parts.is_empty() { fail Problem { part: :finish, index, fault: :misses_edge } }
    expected += finish.flaws_per_mm * parts.sum(part => part.to - part.from)
    if expected > F64(max_flaws) {
      fail Problem { part: :finish, index, fault: :too_many_flaws }
    }

    flaws = parts.flat_map(part => finish.flaws_on(part, index, seed))
    if not flaws.all(flaw => 0.0 < flaw.depth <= spacing) {
      fail Problem { part: :finish, index, fault: :draws_bad_depth }
    }

    drawn.append(flaws)
  }

  drawn
}

// The line is divided into cells that expect one flaw each, and each has a generator of its own. So
// a stretch only has to draw the cells that it touches.
fn Finish.flaws_on(self, stretch: Stretch, index: Size, seed: Int) -> List<DrawnFlaw>
    fails Problem {
  if @flaws_per_mm == 0.0 { return [] }
  too_many = Problem { part: :finish, index, fault: :too_many_flaws }
  first = (stretch.from * @flaws_per_mm).floor().to_int() else fail too_many
  last = (stretch.to * @flaws_per_mm).floor().to_int() else fail too_many
  line_seed = seed_of_line(stretch.line, index, seed)
  var flaws = List<DrawnFlaw>()
  for cell in first..=last {
    var rng = random.stream(line_seed, cell), share = 0.0
    loop {
      // Flaws are independent and even just if the gaps between them are exponential.
      share -= (1.0 - rng.float()).ln()
      if share >= 1.0 { break }
      position = (F64(cell) + share) / @flaws_per_mm
      depth = @median_depth * (@spread * rng.normal()).exp()
      if stretch.from <= position < stretch.to {
        flaws.push(DrawnFlaw { finish: index, stretch, at: stretch.line.at(position), depth })
      }
    }
  }

  flaws
}

// The line's numbers are rounded, so that two holes whose sides are in line agree on it. Bonds'
// scatter uses the seed's streams from 0 up.
fn seed_of_line(line: Line, finish: Size, seed: Int) -> u64 {
  var rng = random.stream(seed, -1 - finish)
  for number in [line.along.x, line.along.y, line.offset] {
    rounded = (number * F64(1 << 24)).round() + 0.0  // The sum turns -0 into 0.
    rng = random.new(rng.next() ^ rounded.bits())
  }

  rng.next()
}
