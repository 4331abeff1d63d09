// Finds which of many upright rectangles may meet an area, without trying them all.
//
// Each run of rectangles has a larger one around it, and so has each run of those. So it's quick if
// neighbors in the list are mostly near each other, as the lattice's links are.

import ./geometry { Bounds }

const run_length = 32

pub type BoxIndex { pub readonly size: Size, runs: List<Bounds>, groups: List<Bounds> }
  claim @size <= @runs.size * run_length and @runs.size <= @groups.size * run_length

// Whether the area meets both of the rectangles around this one.
pub spec fn BoxIndex.is_near(self, index: Int, area: Bounds) -> Bool {
  0 <= index < @size
    and @runs[index / run_length].overlaps(area)
    and @groups[index / run_length / run_length].overlaps(area)
}

pub fn BoxIndex.new(boxes: [Bounds]) -> BoxIndex {
  claim every index, box in boxes {
    every area: Bounds {
      if box.overlaps(area) { result.is_near(index, area) }
    }
  }

  runs = enclose(boxes)
  BoxIndex { size: boxes.size, groups: enclose(runs), runs }
}

// Whether all that meets a box meets the one around its run.
spec fn are_enclosed(boxes: [Bounds], around: [Bounds]) -> Bool {
  boxes.size <= around.size * run_length and every index, box in boxes {
    every area: Bounds {
      if box.overlaps(area) { around[index / run_length].overlaps(area) }
    }
  }
}

fn enclose(boxes: [Bounds]) -> List<Bounds> {
  claim are_enclosed(boxes, result)

  var around = List<Bounds>()
  for index, box in boxes {
    run = index / run_length
    if run == around.size { around.push(box) } else { around[run] = around[run].joined(box) }
  }

  around
}

// Returns their places in the list, in order. Some of them may not meet the area.
pub fn BoxIndex.near(self, area: Bounds) -> List<Size> {
  claim every index in 0..@size {
    if @is_near(index, area) { result.has(index) }
  }

  groups = List<Size>.filled_by(@groups.size, group => group)
  prove every group in 0..@groups.size { groups[group] == group and groups.has(group) }
  runs = members_of(groups, @groups, area, @runs.size)
  members_of(runs, @runs, area, @size)
}

// Returns what's in those of these runs that meet the area, out of `count` in all.
fn members_of(runs: [Size], around: [Bounds], area: Bounds, count: Size) -> List<Size> {
  proved require count <= around.size * run_length
  claim every index in 0..count {
    if runs.has(index / run_length) and around[index / run_length].overlaps(area) {
      result.has(index)
    }
  }

  var members = List<Size>()
  for run in runs {
    if not around[run].overlaps(area) { continue }
    for index in run * run_length..min((run + 1) * run_length, count) { members.push(index) }
  }

  members
}
