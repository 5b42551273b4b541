fn bound(from: Point, to: Point, gap: Gap) -> Bound { Bound { from, to, gap, source: 0 } }

expect solve([]) == :met([0; point_count])

test "each point is pushed only as far as it has to go" {
  expect solve([bound(1, 2, 5), bound(0, 1, 10), bound(0, 2, 12)]) == :met([0, 10, 15, 0, 0, 0])
}

test "a cycle that gains nothing is met, and one that gains a year isn't" {
  expect solve([bound(0, 1, 10), bound(1, 0, -10)]) is :met(_)
  expect solve([bound(0, 1, 10), bound(1, 0, -9)]) == :cycle([bound(0, 1, 10), bound(1, 0, -9)])
}

test "a cycle leaves out the bounds that only lead to it" {
  answer = solve([bound(0, 1, 50), bound(1, 2, 3), bound(2, 1, -2)])
  expect answer == :cycle([bound(1, 2, 3), bound(2, 1, -2)])
}

test "a cycle may have one bound, or go through every point" {
  expect solve([bound(3, 3, 1)]) == :cycle([bound(3, 3, 1)])

  ring = List.filled_by(point_count, i => bound(i, (i + 1) % point_count, max_gap))
  expect solve(ring) == :cycle(ring)
}
