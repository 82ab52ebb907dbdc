type Point = Int where 0 <= it <= 30

fn coverage_of(ends: [(Point, Point)]) -> Coverage {
  var coverage = Coverage()
  for (from, to) in ends { coverage.add(Span.between(from, to)) }
  coverage
}

test "spans that meet become one run" {
  expect coverage_of([(20, 30), (0, 10), (10, 20)]).runs == [Span.between(0, 30)]
}

test "gaps are found at both ends and in the middle" {
  expect coverage_of([(5, 10), (11, 20)]).gaps(25)
    == [Span.between(0, 5), Span.between(10, 11), Span.between(20, 25)]
  expect Coverage().gaps(25) == [Span.between(0, 25)]
}

test "each uncovered spot of the seam is in one gap" (ends: List<(Point, Point)>, length: Point) {
  gaps = coverage_of(ends).gaps(length)
  for spot in 0..32 {
    is_bare = spot < length and not ends.any(((a, b)) => a <= spot < b or b <= spot < a)
    expect gaps.count(gap => gap.low <= spot < gap.high) == if is_bare { 1 } else { 0 }
  }
}
