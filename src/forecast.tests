import random
import ./bonding { make_bonds }
import ./lattice { Link }
import ./samples { even_glass, plate }

expect load_at_share(1.5, 2.0, 0.5) == 1.75
expect load_at_share(1.5, 2.0, 1.0) == 2.0
expect load_at_share(1.0, 2.0, 1e-300) == 1.0.nextafter(2.0)

// The claims leave out that a bond which holds at two shares holds between them.
test "no bond fails before the share that's found" (seed: u32) {
  var rng = random.new(seed)
  lattice = plate(3, 2)
  elasticity = even_glass.elasticity()
  bonds = make_bonds(lattice, even_glass, [], [])
  reach = 10.0.pow(-4.0 + 6.0 * rng.float())
  now = List.filled_by(3 * lattice.sites.size, _ => 4e-4 * (rng.float() - 0.5))
  ahead = List.filled_by(now.size, _ => reach * rng.normal())
  share = share_until_overload(bonds, elasticity, now, ahead)
  for tenths in 0..=10 {
    part = share * F64(tenths) / 10.0
    movements = List.filled_by(now.size, place => (1.0 - part) * now[place] + part * ahead[place])
    worst = bonds.map(bond => bond.stress(elasticity, movements)).max() else panic("no bonds")
    expect worst < 100.000_101
    if tenths == 10 and share < 1.0 { expect worst > 100.000_099 }
  }
}

// One bond, whose far end moves and turns.
fn flawed_bond(strength: F64, shut_strength: F64) -> Bond {
  Bond {
    link: Link { from: 0, to: 1, direction: :east },
    strength,
    shut_strength,
    tip_strength: shut_strength,
    built_in: [0.0; 3],
    state: :intact,
  }
}

test "the load stops for a flaw that would open on the way, and be shut again by the end" {
  elasticity = Elasticity { youngs_modulus: 1e5, poissons_ratio: 0.22 }
  now = [0.0, 0.0, 0.0, 0.99e-3, 0.0, 0.0]
  ahead = [0.0, 0.0, 0.0, -1.01e-3, 0.0, each(12e-3, -12e-3) * F64(12).sqrt()]
  expect share_until_overload([flawed_bond(100.0, 1e4)], elasticity, now, ahead).is_near(1e-3, 1e-6)
}

fn random_movements(edit rng: random.Rng, turn: F64) -> [F64; 6] {
  [0.0, 0.0, 0.0, 1e-3 * rng.normal(), 1e-3 * rng.normal(), turn * rng.normal()]
}

test "no flawed bond fails, either way, before the share that's found" (seed: u32) {
  var rng = random.new(seed)
  elasticity = even_glass.elasticity()
  for _ in 0..20 {
    (now, ahead) = (random_movements(edit rng, 1e-3), random_movements(edit rng, 1e-2))
    strain = flawed_bond(1.0, 1.0).strain(now)
    strength = max(elasticity.tension(strain), 1.0) * (1.0 + 0.3 * rng.float())
    bond = flawed_bond(strength, strength + elasticity.stress(strain) + 500.0 * rng.float())
    share = share_until_overload([bond], elasticity, now, ahead)
    for step in 0..=50 {
      part = share * F64(step) / 50.0
      movements = List.filled_by(6, place => (1.0 - part) * now[place] + part * ahead[place])
      overload = bond.stress(elasticity, movements) / strength
      expect overload < 1.000_001_01
      if step == 50 and share < 1.0 { expect overload > 1.000_000_99 }
    }
  }
}
