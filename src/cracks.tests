import random
import ./bonding { Flaw, make_bonds }
import ./geometry { Segment }
import ./samples { even_glass, flaw, plate }

// The bonds that a line crosses, from the bottom up.
fn crossed_by(line: Flaw) -> List<Size> {
  lattice = plate(10, 7)
  List<Size>
    .filled_by(lattice.links.size, bond => bond)
    .filter(bond => line.line.cuts(lattice.segment(lattice.links[bond])))
    .sorted_by(bond => lattice.segment(lattice.links[bond]).at(0.5).y)
}

fn cracks_of(broken: [Size], flaws: [Flaw] = []) -> List<Crack> {
  find_cracks(plate(10, 7), make_bonds(plate(10, 7), even_glass, flaws, []), broken)
}

test "a crack's path runs the way that it grew" {
  upward = crossed_by(flaw(3, -1, 3, 8))
  [crack] = cracks_of(upward) else panic("there isn't one crack")
  [path] = crack.paths else panic("there isn't one path")
  expect path.points.size == 16 and path.points.map(point => point.y).is_sorted()
  expect path.points.all(point => point.x.is_near(3.0, 0.26))
  expect crack.length.is_near(15.0 / F64(3).sqrt(), 1e-12)
  expect cracks_of(upward.reversed())[0].paths[0].points == path.points.reversed()
}

test "breaks that don't touch are separate cracks, until they meet" {
  line = crossed_by(flaw(3, -1, 3, 8))
  apart = line[9..] + line[..8]
  expect cracks_of(apart).map(crack => crack.breaks.size) == [6, 8]
  expect cracks_of(apart + [line[8]]).map(crack => crack.paths.size) == [1]
}

test "an open flaw joins what grows from its tips, and isn't a crack by itself" {
  cut = flaw(3, 2, 3, 5)
  expect cracks_of([], [cut]).is_empty()
  grown = crossed_by(flaw(3, -1, 3, 8)).filter(bond => not crossed_by(cut).has(bond))
  expect cracks_of(grown, [cut]).map(crack => crack.paths.size) == [2]
}

test "a fork gives a branch" {
  trunk = crossed_by(flaw(3, -1, 3, 8))
  branch = crossed_by(flaw(3.1, 3.5, 11, 3.5)).filter(bond => not trunk.has(bond))
  [crack] = cracks_of(trunk + branch) else panic("there isn't one crack")
  expect crack.paths.map(path => path.points.size - 1) == [trunk.size, branch.size]
}

test "the paths cross each broken bond once, and no other" (seed: u32) {
  var rng = random.new(seed)
  lattice = plate(4, 3)
  bonds = make_bonds(lattice, even_glass, [], [])
  broken = rng.sample(List<Size>.filled_by(bonds.size, bond => bond), rng.below(bonds.size + 1))
  cracks = find_cracks(lattice, bonds, broken)
  expect cracks.flat_map(crack => crack.breaks).sorted()
    == List.filled_by(broken.size, index => index)
  for crack in cracks {
    var crossed = List<Size>()
    for path in crack.paths {
      for index in 1..path.points.size {
        step = Segment { from: path.points[index - 1], to: path.points[index] }
        for bond, link in lattice.links {
          if step.cuts(lattice.segment(link)) { crossed.push(bond) }
        }
      }
    }

    expect crossed.sorted() == crack.breaks.map(index => broken[index]).sorted()
  }
}
