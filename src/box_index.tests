import random
import ./geometry { Point, Segment }

// They're on a grid, so many only touch.
fn box_near(edit rng: random.Rng, x: Int) -> Bounds {
  [from, to] = List.filled_by(2, _ => Point { x: F64(x + rng.below(3)), y: F64(rng.below(4)) })
    else panic("there are two")
  Segment { from, to }.bounds()
}

test "it finds each box that a search of them all does once, in order, and few others" (seed: u32) {
  var rng = random.new(seed)
  boxes = List.filled_by(rng.below(each(70, 3000)), index => box_near(edit rng, index / 10))
  area = box_near(edit rng, rng.below(1 + boxes.size / 10))
  near = BoxIndex(boxes).near(area)
  expect near.size <= 96
    and near.filter(index => boxes[index].overlaps(area))
      == List<Size>
        .filled_by(boxes.size, index => index)
        .filter(index => boxes[index].overlaps(area))
}
