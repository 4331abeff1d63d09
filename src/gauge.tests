import random
import ./bonds { Flaw, make_bonds }
import ./edge { edge_of, nearest_place }
import ./geometry { Polygon }
import ./samples { even_glass, flaw }

const outline = Polygon.rectangle(0, 0, 30, 26)

fn gauge_at(
  x: F64,
  y: F64,
  holes: [Polygon] = [],
  flaws: [Flaw] = [],
  ratio: F64 = 0.22,
) -> (Point, F64)? {
  lattice = Lattice(outline, holes, 1.0, 10_000)
  (stretch, place) = try nearest_place(edge_of(outline, holes), Point { x, y }, 10.0)
  var gauges = Gauges(outline, holes, 1.0, ratio)
  gauge = try gauges.find(lattice, make_bonds(lattice, even_glass, flaws, []), stretch, place)
  (lattice.middle(lattice.links[gauge.bond]), gauge.share)
}

test "the outer bond of a level edge bears all of its tension, even in a narrow rib" {
  holes: List<Polygon> = if each(false, true) { [Polygon.rectangle(3, 2, 27, 20)] } else { [] }
  (middle, share) = gauge_at(15.1, 0, holes) else panic("no bond")
  expect middle.x == 14.75 and middle.y < 0.5 and share.is_near(1.0, 0.01)
}

// The outer bands of an endless upright edge narrow by more and less than Poisson's ratio in turn.
test "an outer bond of an upright edge bears what the lattice's equations say" {
  (ratio, band) = each((0.0, 0.0), (0.22, 0.0), (0.33, 1.0))
  root = (3.0 / (1.0 - 2.0 * ratio)).sqrt()
  narrowing = ratio + ratio * (root - 1.0) * ((1.0 - root) / (1.0 + root)).pow(band)
  stretch = (3.0 - narrowing) / 4.0
  (middle, share) = gauge_at(0, 13.2, ratio: ratio) else panic("no bond")
  expect middle.x == 0.5 + band / 2.0 and (share / stretch).is_near(1.0, 0.01)
}

test "a gauge is on its own side of a slit" {
  slit = Polygon.rectangle(5, 12.6, 25, 12.7)
  (below, _) = gauge_at(15, 12.6, [slit]) else panic("no bond")
  (above, _) = gauge_at(15, 12.7, [slit]) else panic("no bond")
  expect below.y < 12.6 and above.y > 12.7
}

test "a bond that's cut isn't a gauge" {
  (middle, _) = gauge_at(15.1, 0, flaws: [flaw(15.1, -1, 15.1, 0.5)]) else panic("no bond")
  expect middle.x == 15.75
}

test "a sliver that's too thin for the lattice has no gauge" {
  expect gauge_at(15, 0, [Polygon.rectangle(1, 0.1, 29, each(3.0, 20.0))]) is none
}

test "a patch settles however holes have broken it up" (seed: u32) {
  var rng = random.new(seed)
  holes = List.filled_by(rng.below(12), _ => {
    (x, y) = (8.0 * rng.float(), 8.0 * rng.float())
    Polygon.rectangle(x, y, x + 2.0 + 3.0 * rng.float(), y + 2.0 + 3.0 * rng.float())
  })

  if gauge_at(8.0 * rng.float(), 8.0 * rng.float(), holes, ratio: 0.33 * rng.float())
      is some((_, share)) {
    expect 0.25 <= share < 2.5
  }
}
