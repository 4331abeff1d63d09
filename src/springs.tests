const glass = Elasticity { youngs_modulus: 70_000.0, poissons_ratio: 0.22 }

fn link(direction: Direction) -> Link { Link { from: 0, to: 1, direction } }

test "moving and turning a bond as a whole doesn't strain it" {
  direction = each(Direction.all)
  end = direction.unit()
  movements = [3.0, -2.0, 0.1, 3.0 - 0.1 * end.y, -2.0 + 0.1 * end.x, 0.1]
  expect strain_of(link(direction), movements).all(strain => strain.abs() < 1e-14)
}

test "a bond's forces and moments balance" (
  stretch: i8,
  slide: i8,
  bend: i8,
  direction: Direction,
) {
  var forces = [0.0; 6]
  strain = [F64(stretch), F64(slide), F64(bend)]
  add_forces(edit forces, link(direction), strain, glass.stiffnesses())
  expect forces[0] + forces[3] == 0.0 and forces[1] + forces[4] == 0.0
  moment = forces[2] + forces[5] + direction.unit().cross(Point { x: forces[3], y: forces[4] })
  expect moment.abs() < 1e-12
}

test "the three bonds of a cell add up to the stress that strained them" (xx: i8, yy: i8, xy: i8) {
  stress = Stress { xx: F64(xx), yy: F64(yy), xy: F64(xy) }
  var total = Stress {}
  for direction in Direction.all {
    var forces = [0.0; 6]
    strain = glass.strain_under(stress, direction)
    add_forces(edit forces, link(direction), strain, glass.stiffnesses())
    scale = glass.force_unit() / 0.75.sqrt()
    total.xx += scale * forces[0] * direction.unit().x
    total.yy += scale * forces[1] * direction.unit().y
    total.xy += scale * forces[0] * direction.unit().y
  }

  expect total.xx.is_near(stress.xx, 1e-9) and total.yy.is_near(stress.yy, 1e-9)
  expect total.xy.is_near(stress.xy, 1e-9)
}

test "a bond along a pull has its stress, and one along a push has none" {
  expect glass.stress(glass.strain_under(Stress { xx: 50.0 }, :east)).is_near(50.0, 1e-12)
  expect glass.stress(glass.strain_under(Stress { xx: -50.0 }, :east)) == 0.0
}

test "a strain whose square overflows still has its stress" {
  expect glass.stress([-1e200, 0.0, 0.0]) == 0.0
  expect glass.stress([1e200, 0.0, 0.0]) == 70_000.0 * 1e200
}

test "sliding and bending stress a bond, either way" {
  sign = each(1.0, -1.0)
  expect glass.stress([0.0, sign * 1e-3, 0.0]).is_near(19.508, 1e-3)
  expect glass.stress([0.0, 0.0, sign * 1e-3]).is_near(20.207, 1e-3)
}

test "a flaw feels no sliding, and bending only in a bond that's stretched" {
  sign = each(1.0, -1.0)
  expect glass.tension([1e-3, sign, 0.0]) == 70.0
  expect glass.tension([1e-3, 0.0, sign * 1e-4]).is_near(72.021, 1e-3)
  expect glass.tension([1e-3, 0.0, sign]) == 87.5
  expect glass.tension([0.0, sign, sign]) == 0.0 and glass.tension([-1e-9, sign, sign]) < 0.0
}

test "the inner loops agree with the weights" (numbers: [i8; 6], direction: Direction) {
  movements = numbers.map(number => F64(number))
  weights = weights_of(direction)
  strain = strain_of(link(direction), movements)
  var forces = [0.0; 6], plain_forces = [0.0; 6]
  add_forces(edit forces, link(direction), strain, glass.stiffnesses())
  for spring in 0..3 {
    var plain_strain = 0.0
    for k in 0..6 { plain_strain += weights[spring][k] * movements[k] }
    expect strain[spring].is_near(plain_strain, 1e-12)
    for k in 0..6 {
      plain_forces[k] -= weights[spring][k] * glass.stiffnesses()[spring] * plain_strain
    }
  }

  expect every k in 0..6 { forces[k].is_near(plain_forces[k], 1e-12) }
}
