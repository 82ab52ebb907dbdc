import ./fixtures { gouge, weld }

// In millimetres, of a burst in pass 2 that was struck at 100 seconds.
fn left(from: Int, to: Int, repairs: [Repair]) -> List<(Int, Int)> {
  pieces_left(weld(from, to, 100), 1, repairs)
    .map(piece => (piece.span.low / 10, piece.span.high / 10))
}

test "a repair takes its length from its own pass and from higher ones" {
  expect left(0, 290, [gouge(105, 165, each(1, 2), 101)]) == [(0, 105), (165, 290)]
  expect left(0, 290, [gouge(105, 165, 3, 101)]) == [(0, 290)]
}

test "a repair takes nothing from a burst that's struck at its time or later" {
  expect left(0, 290, [gouge(105, 165, 1, each(99, 100))]) == [(0, 290)]
}

test "a repair's ends are included" {
  expect left(105, 165, [gouge(105, 130, 1, 200), gouge(130, 165, 1, 300)]) == []
  spot = each(105, 165)
  expect left(spot, spot, [gouge(105, 165, 1, 200)]) == []
}

type Point = Int where 0 <= it <= 12
data Cut { from: Point, extra: Point, pass: Pass, second: Second }
type Pass = Int where 1 <= it <= 3
type Second = Int where 99 <= it <= 102

test "each spot and point is left once, unless a repair took it" (
  from: Point,
  to: Point,
  cuts: List<Cut>,
) {
  burst = weld(from, to, 100)
  repairs = cuts.map(cut => gouge(cut.from, cut.from + cut.extra / 3 + 1, cut.pass, cut.second))
  pieces = pieces_left(burst, 1, repairs)
  taken = repairs.filter(repair => repair.pass <= 2 and repair.time > burst.head.started)
  for at in 0..130 {
    has_spot = burst.span.low <= at < burst.span.high and not taken.any(r => r.low <= at < r.high)
    has_point = burst.span.includes(at) and not taken.any(r => r.low <= at <= r.high)
    expect pieces.count(piece => piece.span.low <= at < piece.span.high) == Int(has_spot)
    expect pieces.count(piece => piece.includes(at)) == Int(has_point)
  }
}
