import ./fixtures { gouge, weld }

// In millimetres, of a burst in pass 2 that was struck at 100 seconds.
fn left(from: Int, to: Int, repairs: [Repair]) -> List<(Int, Int)> {
  pieces_left(weld(from, to, 100), 1, repairs)
    .map(piece => (piece.span.low / 10, piece.span.high / 10))
}

test "a repair takes its length from its own pass and from higher ones" {
  expect left(0, 290, [gouge(105, 165, each(1, 2), 122)]) == [(0, 105), (165, 290)]
  expect left(0, 290, [gouge(105, 165, 3, 122)]) == [(0, 290)]
}

test "a repair takes nothing from a burst that's struck at its time or later" {
  expect left(0, 290, [gouge(105, 165, 1, each(99, 100))]) == [(0, 290)]
}

test "a torch loses none of a repair's length until it has reached it, and then all of it" {
  // From either side, it gets there at 121 seconds.
  (from, to) = each((0, 270), (270, 0))
  expect left(from, to, [gouge(105, 165, 1, each(101, 121))]) == [(0, 270)]
  expect left(from, to, [gouge(105, 165, 1, 122)]) == [(0, 105), (165, 270)]
}

test "a torch that's struck at either end of a repair has reached it" {
  expect left(105, 270, [gouge(105, 165, 1, 101)]) == [(165, 270)]
  expect left(165, 0, [gouge(105, 165, 1, 101)]) == [(0, 105)]
}

test "a repair's ends are included" {
  expect left(105, 165, [gouge(105, 130, 1, 200), gouge(130, 165, 1, 300)]) == []
  spot = each(105, 165)
  expect left(spot, spot, [gouge(105, 165, 1, 200)]) == []
}

type Point = Int where 0 <= it <= 12
data Cut { from: Point, extra: Point, pass: Pass, second: Second }
type Pass = Int where 1 <= it <= 3
type Second = Int where 99 <= it <= 102

test "each spot and point is left once, unless a repair took it" (
  from: Point,
  to: Point,
  cuts: List<Cut>,
) {
  burst = weld(from, to, 100)
  repairs = cuts.map(cut => gouge(cut.from, cut.from + cut.extra / 3 + 1, cut.pass, cut.second))
  pieces = pieces_left(burst, 1, repairs)
  taken = repairs.filter(repair => {
    // The torch takes 20 ms for each tenth of a millimetre.
    to_go = max(max(repair.low - burst.head.from, burst.head.from - repair.high), 0)
    repair.pass <= 2 and repair.time > burst.head.started + 20ms * to_go
  })

  for at in 0..130 {
    has_spot = burst.span.low <= at < burst.span.high and not taken.any(r => r.low <= at < r.high)
    has_point = burst.span.includes(at) and not taken.any(r => r.low <= at <= r.high)
    expect pieces.count(piece => piece.span.low <= at < piece.span.high) == Int(has_spot)
    expect pieces.count(piece => piece.includes(at)) == Int(has_point)
  }
}
