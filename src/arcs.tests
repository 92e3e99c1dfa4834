fn marked(teeth: Str) -> List<Bool> { teeth.bytes.map(tooth => tooth == 'x') }

test "an arc ends at a tooth that isn't marked, and not at the end of the turn" {
  is_marked = marked("x.xx..xx")
  expect around(each(2, 3), is_marked) == Arc { first: 2, size: 2, teeth: 8 }
  expect around(each(6, 7, 0), is_marked) == Arc { first: 6, size: 3, teeth: 8 }
}

expect around(2, marked("xxxxxx")).size == 6
expect Arc { first: 5, size: 2, teeth: 6 }.points(16) == [14, 15, 0, 1, 2]

test "an arc lists just the points that it covers" {
  arc = Arc { first: each(0..7), size: each(1..=7), teeth: 7 }
  points = each(7, 16, 21)
  for point in 0..points {
    times = arc.points(points).count(listed => listed == point)
    expect times == if arc.covers(point, points) { 1 } else { 0 }
  }
}

test "arcs overlap if they share a tooth" {
  (first, overlaps) = each((3, false), (4, true), (0, true), (1, false))
  expect Arc { first, size: 2, teeth: 6 }.overlaps(Arc { first: 5, size: 2, teeth: 6 }) == overlaps
}

expect Arc { first: 0, size: 1, teeth: 6 }.points(12, margin: 1) == [11, 0, 1, 2]
expect Arc { first: 0, size: 6, teeth: 6 }.points(12, margin: 1).size == 12
