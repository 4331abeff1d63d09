import random
import ./dissection { dissect }
import ./lattice { Lattice }
import ./samples { plate }

fn random_springs(lattice: Lattice, edit rng: random.Rng) -> List<Spring> {
  var all_springs = List<Spring>()
  for link in lattice.links {
    for weights in springs.weights_of(link.direction) {
      all_springs.push(Spring { link, weights, stiffness: 0.1 + rng.float() })
    }
  }

  all_springs
}

// The plain product of the matrix and the movements.
fn forces_for(all_springs: [Spring], movements: [F64]) -> List<F64> {
  var forces = movements.map(movement => tether * movement)
  for spring in all_springs {
    var strain = 0.0
    places = springs.places_of(spring.link)
    for k, place in places { strain += spring.weights[k] * movements[place] }
    for k, place in places {
      forces[place] += spring.stiffness * spring.weights[k] * strain
    }
  }

  forces
}

fn solves(factor: Factor, all_springs: [Spring], edit rng: random.Rng) -> Bool {
  forces = forces_for(all_springs, List.filled_by(factor.ranks.size, _ => rng.normal()))
  again = forces_for(all_springs, factor.solve(forces))
  every place, force in forces { again[place].is_near(force, 1e-11) }
}

type Side = Int where 2 <= it <= 9

test "the movements that it finds cause the given forces" (width: Side, height: Side, seed: u32) {
  var rng = random.new(seed)
  lattice = plate(F64(width), F64(height))

  // Some runs have so few springs that the lattice is in pieces.
  share = rng.float()
  all_springs = random_springs(lattice, edit rng).filter(_ => rng.chance(share))
  expect solves(Factor(dissect(lattice.sites), all_springs), all_springs, edit rng)
}

test "dissection keeps the factor small" {
  var rng = random.new(0)
  lattice = plate(24, 21)
  all_springs = random_springs(lattice, edit rng)
  dissected = Factor(dissect(lattice.sites), all_springs)
  expect dissected.fronts.sum(front => front.columns.size) < 200 * lattice.sites.size
}

test "it stays right as every spring is taken out" (seed: u32) {
  var rng = random.new(seed)
  lattice = plate(4, 4)
  var all_springs = random_springs(lattice, edit rng)
  var factor = Factor(dissect(lattice.sites), all_springs)
  rng.shuffle(edit all_springs)
  while all_springs.pop() is some(spring) {
    expect factor.remove(spring)
    expect solves(factor, all_springs, edit rng)
  }
}

test "taking out a spring that isn't there is noticed" {
  lattice = plate(4, 4)
  var factor = Factor(dissect(lattice.sites), [])
  weights = springs.weights_of(:east)[0]
  expect not factor.remove(Spring { link: lattice.links[0], weights, stiffness: 1.0 })
}
