import random
import ./bonds { make_bonds }
import ./samples { even_glass, plate }

expect load_at_share(1.5, 2.0, 0.5) == 1.75
expect load_at_share(1.5, 2.0, 1.0) == 2.0
expect load_at_share(1.0, 2.0, 1e-300) == 1.0.nextafter(2.0)

// The claims leave out that a bond which holds at two shares holds between them.
test "no bond fails before the share that's found" (seed: u32) {
  var rng = random.new(seed)
  lattice = plate(3, 2)
  elasticity = even_glass.elasticity()
  bonds = make_bonds(lattice, even_glass, [], [])
  reach = 10.0.pow(-4.0 + 6.0 * rng.float())
  now = List.filled_by(3 * lattice.sites.size, _ => 4e-4 * (rng.float() - 0.5))
  ahead = List.filled_by(now.size, _ => reach * rng.normal())
  share = share_until_overload(bonds, elasticity, now, ahead)
  for tenths in 0..=10 {
    part = share * F64(tenths) / 10.0
    movements = List.filled_by(now.size, place => (1.0 - part) * now[place] + part * ahead[place])
    worst = bonds.map(bond => bond.stress(elasticity, movements)).max() else panic("no bonds")
    expect worst < 100.000_101
    if tenths == 10 and share < 1.0 { expect worst > 100.000_099 }
  }
}
