import random
import ./geometry { Point }
import ./samples { even_glass, flaw, plate }

const uneven_glass = Glass { ..even_glass, weibull_modulus: 5.0 }

test "strengths follow the Weibull distribution" {
  bonds = make_bonds(plate(50, 40), uneven_glass, [], [])
  for limit in [60.0, 80.0, 100.0, 120.0] {
    share = F64(bonds.count(bond => bond.strength < limit)) / F64(bonds.size)
    expect share.is_near(1.0 - (-(limit / 100.0).powi(5)).exp(), 0.02)
  }
}

test "the seed changes a bond's strength, and a hole elsewhere doesn't" {
  whole = make_bonds(plate(10, 7), uneven_glass, [], [])
  drilled = make_bonds(plate(10, 7, [Polygon.rectangle(2, 2, 5, 4)]), uneven_glass, [], [])
  other = make_bonds(plate(10, 7), Glass { ..uneven_glass, seed: 1 }, [], [])
  expect drilled.last()?.strength == whole.last()?.strength
  expect other.last()?.strength != whole.last()?.strength
}

test "no two bonds share a draw" {
  strengths = make_bonds(plate(12, 9), uneven_glass, [], []).map(bond => bond.strength.bits())
  expect Set.of(strengths).size == strengths.size
}

test "a hole and a flaw leave every other bond's strength alone" {
  (whole, drilled) = (plate(10, 7), plate(10, 7, [Polygon.rectangle(2, 2, 5, 4)]))
  before = make_bonds(whole, uneven_glass, [], [])
  scratch = flaw(7, -1, 7, 2.3, 0.25)
  for bond in make_bonds(drilled, uneven_glass, [scratch], []) {
    place = drilled.segment(bond.link)
    same = before.first_where(other => whole.segment(other.link) == place) else panic("no bond")
    expect bond.strength == same.strength * if scratch.line.cuts(place) { 0.25 } else { 1.0 }
  }
}

test "scratches that overlap multiply, and one over a cut doesn't close it" {
  flaws = [flaw(3, -1, 3, 2.3), flaw(3, -1, 3, 8, 0.5), flaw(3, -1, 3, 8, 0.25)]
  bonds = make_bonds(plate(10, 7), even_glass, each(flaws, flaws.reversed()), [])
  expect bonds.count(bond => bond.state is :cut) == 5
  expect bonds.count(bond => bond.state is :intact and bond.strength == 12.5) == 10
}

test "a cut parts the bonds that it crosses, and a scratch weakens them" {
  bonds = make_bonds(plate(10, 7), even_glass, [flaw(3, -1, 3, 2.3), flaw(7, -1, 7, 2.3, 0.25)], [])

  // Each crosses three rows, and the two bands between them.
  expect bonds.count(bond => bond.state is :cut) == 5
  expect bonds.count(bond => bond.state is :intact and bond.strength == 25.0) == 5
  expect bonds.count(bond => bond.strength == 100.0) == bonds.size - 10
}

test "zones that overlap add up" {
  zones = [
    StressZone { region: Polygon.rectangle(0, 0, 10, 7), stress: Stress { xx: 10.0 } },
    StressZone { region: Polygon.rectangle(0, 0, 10, 2), stress: Stress { xx: 5.0 } },
  ]

  bonds = make_bonds(plate(10, 7), even_glass, [], zones)
  still = List.filled(80 * 3, 0.0)
  expect bonds[0].stress(even_glass.elasticity(), still).is_near(15.0, 1e-12)
  expect bonds[bonds.size - 1].stress(even_glass.elasticity(), still).is_near(10.0, 1e-12)
}

test "a flaw or a zone that would change nothing is refused" {
  expect make_bonds(
    plate(10, 7),
    even_glass,
    [flaw(3, -1, 3, 2), flaw(3, -1, 3, 0.01)],
    [],
  ) fails Problem { part: :flaw, index: 1, fault: :misses_lattice }
  zone = StressZone { region: Polygon.rectangle(20, 0, 30, 7), stress: Stress {} }
  expect make_bonds(plate(10, 7), even_glass, [], [zone]) fails Problem {
    part: :zone,
    index: 0,
    fault: :misses_lattice,
  }
}

test "numbers out of range are refused" {
  glass = each(
    Glass { ..even_glass, thickness: 0.0 },
    Glass { ..even_glass, youngs_modulus: F64.infinity() },
    Glass { ..even_glass, strength: F64.nan() },
    Glass { ..even_glass, poissons_ratio: 0.34 },
    Glass { ..even_glass, poissons_ratio: -0.1 },
    Glass { ..even_glass, weibull_modulus: 0.0 },
    Glass { ..even_glass, toughness: -1.0 },
    Glass { ..even_glass, toughness: F64.infinity() },
    Glass { ..even_glass, toughness: F64.nan() },
  )

  expect make_bonds(plate(4, 4), glass, [], []) fails Problem { part: :glass, .. }
}

test "a flaw or a zone with a bad number is refused" {
  bad = each(
    flaw(2, -1, 2, 2, -0.1),
    flaw(2, -1, 2, 2, 1.1),
    flaw(2, -1, 2, F64.infinity()),
    flaw(F64.nan(), -1, 2, 2),
  )
  expect make_bonds(plate(4, 4), even_glass, [bad], []) fails Problem {
    part: :flaw,
    index: 0,
    fault: :out_of_range,
  }

  zone = each(
    StressZone { region: Polygon.rectangle(0, 0, 4, 4), stress: Stress { xy: F64.nan() } },
    StressZone { region: Polygon.rectangle(0, 0, 4, F64.infinity()), stress: Stress {} },
  )

  expect make_bonds(plate(4, 4), even_glass, [], [zone]) fails Problem {
    part: :zone,
    index: 0,
    fault: :out_of_range,
  }
}

// The plate's middle is on a line of bonds, and the flaw runs along that line.
test "a flaw that runs along bonds cuts none beyond its tips" {
  lattice = plate(20, 19)
  (x, y) = (2.0 * 120.0.to_radians().cos(), 2.0 * 120.0.to_radians().sin())
  bonds = make_bonds(lattice, even_glass, [flaw(10.0 - x, 9.5 - y, 10.0 + x, 9.5 + y)], [])
  for bond in bonds.filter(bond => bond.state is :cut) {
    expect lattice.position(bond.link.from).y.is_near(9.5, 3.0)
  }
}

// The seam runs through the middles of slanted bonds.
test "two zones that meet stress the glass as one does" {
  stress = Stress { xx: 10.0 }
  whole = StressZone { region: Polygon.rectangle(0, 0, 10, 7), stress }
  halves = [0.0, 5.0].map(x => StressZone { region: Polygon.rectangle(x, 0, x + 5.0, 7), stress })
  expect make_bonds(plate(10, 7), even_glass, [], halves)
    == make_bonds(plate(10, 7), even_glass, [], [whole])
}

test "a tip strength has its bond's own scatter and scratches" {
  glass = Glass { ..uneven_glass, toughness: 0.75 }
  for bond in make_bonds(plate(10, 7), glass, [flaw(7, -1, 7, 2.3, 0.25)], []) {
    expect (bond.tip_strength / bond.strength).is_near(0.164_702, 1e-6)
  }
}

test "a cut bond leaves the fourteen around it their tip strength, if that's lower" {
  (toughness, weakened) = each((0.75, 14), (5.0, 0), (0.0, 0))
  glass = Glass { ..even_glass, toughness }
  bonds = make_bonds(plate(10, 7), glass, [flaw(5.2, 3, 5.2, 3.1)], [])
  expect bonds.count(bond => bond.state is :cut) == 1
  expect bonds.count(bond => bond.strength.is_near(16.47, 0.01)) == weakened
  expect bonds.count(bond => bond.strength == 100.0) == bonds.size - 1 - weakened
}

// They're often on the lattice's points or its bonds' middles, and may be far off the glass.
fn any_places(edit rng: random.Rng, lattice: Lattice, count: Size) -> List<Point> {
  near = rng.below(lattice.links.size)
  List.filled_by(count, _ => {
    line =
      lattice.segment(lattice.links[(near + rng.below(1 + rng.below(200))) % lattice.links.size])
    line.at([0.0, 0.5, 1.0, rng.normal(), 100.0 * rng.normal()][rng.below(5)])
  })
}

test "any flaw and zone change the bonds that a search of them all finds" (seed: u32) {
  var rng = random.new(seed)
  lattice = plate(F64(rng.between(8, 40)), F64(rng.between(8, 30)), [Polygon.rectangle(2, 2, 5, 4)])
  ends = any_places(edit rng, lattice, 2)
  scratch = flaw(ends[0].x, ends[0].y, ends[1].x, ends[1].y, 0.5)
  crossed = lattice.links.filter(link => scratch.line.cuts(lattice.segment(link)))
  expect crossed
    == (make_bonds(lattice, even_glass, [scratch], []) catch _ { List<Bond>() })
      .filter(bond => bond.strength == 50.0)
      .map(bond => bond.link)

  region = Polygon { corners: any_places(edit rng, lattice, 3 + rng.below(3)) }
  zone = StressZone { region, stress: Stress { xx: 1.0, yy: 1.0 } }
  held = lattice.links.filter(link => region.contains(lattice.middle(link)))
  expect held
    == (make_bonds(lattice, even_glass, [], [zone]) catch _ { List<Bond>() })
      .filter(bond => (bond.built_in[0] * even_glass.youngs_modulus).is_near(0.78, 1e-9))
      .map(bond => bond.link)
}
