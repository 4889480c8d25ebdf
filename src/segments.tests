import ./units { max_length }

fn at(x: Int, y: Int) -> Point { Point { x, y } }

test squared_distance {
  at(5, 3), at(0, 0), at(10, 0)  => 9
  at(-3, 4), at(0, 0), at(10, 0) => 25
  at(13, 4), at(0, 0), at(10, 0) => 25
  at(5, 0), at(0, 0), at(10, 0)  => 0
  at(3, 4), at(0, 0), at(0, 0)   => 25
  at(0, 3), at(0, 0), at(9, 9)   => 4
}

test "a distance is exact across the whole range of coordinates" {
  far = max_length
  expect squared_distance(at(-far, far), at(-far, -far), at(far, far)) == i128(far) * far * 2
  expect squared_distance(at(0, 2), at(-far, -far), at(far, far)) == 2
}

test crosses {
  at(0, 0), at(4, 4), at(0, 4), at(4, 0) => true
  at(0, 0), at(4, 4), at(0, 4), at(2, 2) => false
  at(0, 0), at(4, 4), at(0, 4), at(1, 3) => false
  at(0, 0), at(4, 4), at(1, 1), at(3, 3) => false
}

expect crossing_point(at(0, 0), at(8, 0), at(2, -1), at(2, 5)) == at(2, 0)

test nearest_point {
  at(5, 3), at(0, 0), at(10, 0)  => at(5, 0)
  at(-3, 4), at(0, 0), at(10, 0) => at(0, 0)
  at(13, 4), at(0, 0), at(10, 0) => at(10, 0)
  at(3, 4), at(1, 1), at(1, 1)   => at(1, 1)
}

test "a segment is as near from either end" (point: Point, start: Point, end: Point) {
  expect squared_distance(point, start, end) == squared_distance(point, end, start)
  expect squared_distance(nearest_point(point, start, end), start, end) == 0
}

expect at(1_234_500, -499).in_metres() == "(1.235, 0.000)"
