import ./samples { end_grips, plate }

fn stage(right: Pose) -> Stage { Stage { poses: [Pose {}, right] } }

fn movements_at(rig: Rig, load: F64) -> List<F64> {
  var movements = List.filled(rig.is_held.size, 9.0)
  rig.move_grips(load, edit movements)
  movements
}

test "each stage starts from where the last one ended" {
  rig = Rig(plate(10, 7), end_grips(10, 7, :clamp), [
    stage(Pose { x: 4.0 }),
    stage(Pose { y: 2.0 }),
  ])
  poses = [0.0, 0.5, 1.0, 1.25, 2.0].map(load => rig.pose_at(load, 1))
  expect poses
    == [Pose {}, Pose { x: 2.0 }, Pose { x: 4.0 }, Pose { x: 3.0, y: 0.5 }, Pose { y: 2.0 }]
}

test "a clamp turns its points about its pivot, and leaves the rest alone" {
  lattice = plate(10, 7)
  movements = movements_at(Rig(lattice, end_grips(10, 7, :clamp), [stage(Pose { turn: 0.5 })]), 1.0)
  corner = lattice.position(79)
  expect movements[79 * 3..] == [-0.5 * (corner.y - 3.5), 0.5 * (corner.x - 10.0), 0.5]
  expect movements[..6] == [0.0, 0.0, 0.0, 9.0, 9.0, 9.0]
}

test "a roller sets one direction only" {
  schedule = [stage(Pose { x: 1.0, y: 2.0 })]
  along = Rig(plate(10, 7), end_grips(10, 7, :x_only), schedule)
  across = Rig(plate(10, 7), end_grips(10, 7, :y_only), schedule)
  expect movements_at(along, 1.0)[79 * 3..] == [1.0, 9.0, 9.0]
  expect movements_at(across, 1.0)[79 * 3..] == [9.0, 2.0, 9.0]
}

test "poses count from where the points lay when the grips closed" {
  var rig = Rig(plate(10, 7), end_grips(10, 7, :clamp), [stage(Pose { x: 1.0, y: 2.0 })])
  rest = List.filled_by(80 * 3, place => F64(place))
  rig.close_on(rest)
  expect rig.with_grips_at(0.0, rest) == rest
  expect movements_at(rig, 1.0)[79 * 3..] == [238.0, 240.0, 239.0]
}

test "a closed grip's reading opposes the forces on its points" {
  lattice = plate(10, 7)
  rig = Rig(lattice, end_grips(10, 7, :clamp), [stage(Pose {})])
  var forces = List.filled(80 * 3, 0.0)
  forces[79 * 3] = -1.0
  moment = -2.0 * (lattice.position(79).y - 3.5)
  expect rig.readings(1.0, forces, 2.0)[1]
    == Reading { pose: Pose {}, force_x: 2.0, force_y: 0.0, moment }
  expect rig.readings(0.0, forces, 2.0)[1]
    == Reading { pose: Pose {}, force_x: 0.0, force_y: 0.0, moment: 0.0 }
}

test "grips may share a point only if they hold it in different directions" {
  along = end_grips(10, 7, :x_only)
  expect Rig(plate(10, 7), along + end_grips(10, 7, :y_only), []) succeeds
  expect Rig(plate(10, 7), along + end_grips(10, 7, :clamp), []) fails Problem {
    part: :grip,
    index: 2,
    fault: :overlaps,
  }
}

test "a grip that holds nothing and a bad stage are refused" {
  expect Rig(plate(10, 7), end_grips(20, 7, :clamp), []) fails Problem {
    part: :grip,
    index: 1,
    fault: :misses_lattice,
  }

  grips = end_grips(10, 7, :clamp)
  expect Rig(plate(10, 7), grips, [stage(Pose {}), Stage { poses: [Pose {}] }]) fails Problem {
    part: :stage,
    index: 1,
    fault: :wrong_pose_count,
  }

  expect Rig(plate(10, 7), grips, [stage(Pose { turn: F64.nan() })]) fails Problem {
    part: :stage,
    index: 0,
    fault: :out_of_range,
  }
}

test "a grip with a bad pivot or region is refused" {
  good = end_grips(10, 7, :clamp)[0]
  bad = each(
    Grip { ..good, pivot: Point { x: F64.nan(), y: 0.0 } },
    Grip { ..good, pivot: Point { x: 0.0, y: F64.infinity() } },
    Grip { ..good, region: Polygon.rectangle(-1, -1, 1, F64.infinity()) },
  )

  expect Rig(plate(10, 7), [bad], []) fails Problem { part: :grip, index: 0, fault: :out_of_range }
}

test "a stage with a bad move or a pose too many is refused" {
  grips = end_grips(10, 7, :clamp)
  bad = stage(each(Pose { x: F64.nan() }, Pose { y: F64.infinity() }))
  expect Rig(plate(10, 7), grips, [bad]) fails Problem { part: :stage, fault: :out_of_range, .. }
  expect Rig(plate(10, 7), grips[..1], [stage(Pose {})]) fails Problem {
    fault: :wrong_pose_count,
    ..,
  }
}
