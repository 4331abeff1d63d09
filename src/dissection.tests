import ./geometry { Polygon }
import ./samples { plate }

test "every point is in one group" {
  lattice = plate(each(3.0, 9.0, 30.0), each(1.0, 12.0), [Polygon.rectangle(1.5, -1, 5, 4)])
  points = dissect(lattice.sites).flat_map(group => group).sorted()
  expect points == List.filled_by(lattice.sites.size, point => point)
}

test "the last group is the shorter way across" {
  expect dissect(plate(30, 7).sites).last()?.size == 8
  expect dissect(plate(7, 30).sites).last()?.size == 7
}
