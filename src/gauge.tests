import random
import ./bonding { Flaw, make_bonds }
import ./geometry { Polygon }
import ./samples { even_glass, flaw, turned_point }

const outline = Polygon.rectangle(0, 0, 30, 26)

fn gauge_at(
  x: F64,
  y: F64,
  holes: [Polygon] = [],
  flaws: [Flaw] = [],
  ratio: F64 = 0.22,
) -> (Point, F64)? {
  lattice = Lattice(outline, holes, 1.0, 10_000)
  (stretch, place) = try Edge(outline, holes).nearest_place(Point { x, y }, 10.0)
  var gauges = Gauges(Edge(outline, holes), 1.0, ratio)
  gauge = try gauges.find(lattice, make_bonds(lattice, even_glass, flaws, []), stretch, place)
  (lattice.middle(lattice.links[gauge.bond]), gauge.share)
}

test "the outer bond of a level edge bears all of its tension, even in a narrow rib" {
  holes: List<Polygon> = if each(false, true) { [Polygon.rectangle(3, 2, 27, 20)] } else { [] }
  (middle, share) = gauge_at(15.1, 0, holes) else panic("no bond")
  expect middle.x == 14.75 and middle.y < 0.5 and share.is_near(1.0, 0.01)
}

// The outer bands of an endless upright edge narrow by more and less than Poisson's ratio in turn.
test "an outer bond of an upright edge bears what the lattice's equations say" {
  (ratio, band) = each((0.0, 0.0), (0.22, 0.0), (0.33, 1.0))
  root = (3.0 / (1.0 - 2.0 * ratio)).sqrt()
  narrowing = ratio + ratio * (root - 1.0) * ((1.0 - root) / (1.0 + root)).pow(band)
  stretch = (3.0 - narrowing) / 4.0
  (middle, share) = gauge_at(0, 13.2, ratio: ratio) else panic("no bond")
  expect middle.x == 0.5 + band / 2.0 and (share / stretch).is_near(1.0, 0.01)
}

test "a gauge is on its own side of a slit" {
  slit = Polygon.rectangle(5, 12.6, 25, 12.7)
  (below, _) = gauge_at(15, 12.6, [slit]) else panic("no bond")
  (above, _) = gauge_at(15, 12.7, [slit]) else panic("no bond")
  expect below.y < 12.6 and above.y > 12.7
}

test "a bond that's cut isn't a gauge" {
  (middle, _) = gauge_at(15.1, 0, flaws: [flaw(15.1, -1, 15.1, 0.5)]) else panic("no bond")
  expect middle.x == 15.75
}

test "a sliver that's too thin for the lattice has no gauge" {
  expect gauge_at(15, 0, [Polygon.rectangle(1, 0.1, 29, each(3.0, 20.0))]) is none
}

test "a patch settles however holes have broken it up" (seed: u32) {
  var rng = random.new(seed)
  holes = List.filled_by(rng.below(12), _ => {
    (x, y) = (8.0 * rng.float(), 8.0 * rng.float())
    Polygon.rectangle(x, y, x + 2.0 + 3.0 * rng.float(), y + 2.0 + 3.0 * rng.float())
  })

  if gauge_at(8.0 * rng.float(), 8.0 * rng.float(), holes, ratio: 0.33 * rng.float())
      is some((_, share)) {
    expect 0.25 <= share < 2.5
  }
}

test "a patch settles on any wavy outline, even one that crosses itself" (seed: u32) {
  var rng = random.new(seed)
  (radius, wave, waves) = (1.0 + 11.0 * rng.float(), 8.0 * rng.float(), F64(rng.below(6)))
  count = rng.between(24, 200)
  wavy = Polygon {
    corners: List.filled_by(count, corner => {
      degrees = 360.0 * F64(corner) / F64(count)
      turned_point(radius + wave * (waves * degrees).to_radians().sin(), 0, degrees)
    }),
  }

  lattice = Lattice(wavy, [], 1.0, 10_000)
  stretch = rng.choice(Edge(wavy, []).stretches) else panic("it has no edge")
  var gauges = Gauges(Edge(wavy, []), 1.0, 0.33 * rng.float())
  bonds = make_bonds(lattice, even_glass, [], [])
  if gauges.find(lattice, bonds, stretch, stretch.line.at(stretch.from)) is some(gauge) {
    expect 0.25 <= gauge.share < 4.0
  }
}

// The hole gathers real stress at the edge, which the flaw has to feel.
test "a hole beside a curve isn't taken for the lattice's own unevenness" {
  disc = Polygon { corners: List.filled_by(64, corner => turned_point(20, 0, 5.625 * F64(corner))) }
  shares = [List<Polygon>(), [Polygon.rectangle(-3, 10, 3, 16.5)]].map(holes => {
    lattice = Lattice(disc, holes, 1.0, 10_000)
    (stretch, place) =
      Edge(disc, holes).nearest_place(Point { x: 0.3, y: 20 }, 1.0) else panic("no edge")
    var gauges = Gauges(Edge(disc, holes), 1.0, 0.22)
    gauges.find(lattice, make_bonds(lattice, even_glass, [], []), stretch, place)?.share
      else panic("no bond")
  })

  expect (shares[1] / shares[0]).is_near(1.0, 0.1)
}
