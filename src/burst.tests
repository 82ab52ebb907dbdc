import ./fixtures { delayed, weld }

fn at(distance: Distance) -> Sample? { Sample { centivolts: 2500, deciamps: 2000, distance } }

test "a span reaches as far as the torch is known to have gone, and no further" {
  head = weld(10, 20).head
  expect Burst(head, []).span == Span.between(100, 200)
  expect Burst(head, [at(150), none, at(200)]).span == Span.between(100, 200)
  expect Burst(head, [at(90), none, at(230), at(200)]).span == Span.between(90, 230)
}

// The claims about layers call `ended` and `time_apart`, and so can't check them.
test "a burst lasts for the samples that its head counts, even if they're lost" {
  whole = weld(0, 100)
  burst = each(whole, Burst(whole.head, []))
  expect burst.ended() - burst.head.started == 20s
  expect burst.time_apart(weld(0, 5, 26)) == 6s and weld(0, 5, 26).time_apart(burst) == 6s
  expect burst.time_apart(weld(0, 5, 10)) == 0s
}

test "another machine's burst is as far off in time as its nearer end" {
  other = weld(0, 100, machine: 2)
  expect weld(0, 5, 8).time_apart(other) == 8s
  expect weld(95, 100, 8).time_apart(other) == 11s
  expect weld(0, 5, 26).time_apart(other) == 26s
}

test "the torch passes a point at the same time, whichever samples are missing" {
  whole = weld(100, 0)
  burst = each(whole, weld(100, 0, missing: [0, 38, 39, 40, 99]), Burst(whole.head, []))
  (point, elapsed) = each((1000, 0s), (605, 7.9s), (0, 20s))
  expect burst.time_at(point) - burst.head.started == elapsed
}

// The torch moves by `step` in each of `count` samples, which may be missing.
data Move { step: Step, count: Count, is_missing: Bool }
type Step = Int where -3 <= it <= 3
type Count = Int where 1 <= it <= 70
type Moves = List<Move> where it.size <= 8

// It's struck at 200 mm, and goes out `last_step` beyond its last sample.
fn wandering(moves: Moves, last_step: Step) -> Burst {
  var samples = List<Sample?>(), distance = 2000
  for move in moves {
    for _ in 0..move.count {
      distance += move.step
      samples.push(if move.is_missing { none } else { at(distance) })
    }
  }

  head = Head { ..weld(200, 200).head, to: distance + last_step, sample_count: u32(samples.size) }
  Burst(head, samples)
}

// The slow way, which follows the torch a tenth of a millimetre at a time. It gives the millisecond
// in which each point was first reached, counted from when the arc was struck.
fn first_visits(burst: Burst) -> Map<Int, Int> {
  var stops = List<(Int, Int)>()
  for i, sample in burst.samples.value {
    if sample is some(known) { stops.push((known.distance, (i + 1) * 200)) }
  }

  stops.push((burst.head.to, burst.samples.size * 200))
  var visits = Map<Int, Int>(), from: Int = burst.head.from, from_ms = 0
  visits[from] = 0
  for (to, to_ms) in stops {
    length = (to - from).abs()
    for gone in 1..=length {
      point = from + gone * (to - from).sign()
      if not visits.has(point) { visits[point] = from_ms + (to_ms - from_ms) * gone / length }
    }

    from = to
    from_ms = to_ms
  }

  visits
}

test "a point is reached when the torch first gets there, however it weaves or is lost" (
  moves: Moves,
  last_step: Step,
) {
  burst = wandering(moves, last_step)
  visits = first_visits(burst)
  for point in burst.span.low - 1..=burst.span.high + 1 {
    expect (burst.time_at(point) - burst.head.started).ms()
      == (visits.get(point) else burst.samples.size * 200)
  }
}

type Elapsed = Int where -1 <= it <= 120_000

test "by any time, the torch has visited just the points that it had reached" (
  moves: Moves,
  last_step: Step,
  elapsed_ms: Elapsed,
) {
  burst = wandering(moves, last_step)
  points =
    first_visits(burst).filter_map((point, ms) => if ms <= elapsed_ms { point } else { none })
  visited = burst.span_by(burst.head.started + Duration.from_ms(elapsed_ms))
  expect (visited?.low, visited?.high) == (points.min(), points.max())
}

test "a point that's reached in the very millisecond has been visited, but not passed before" {
  // The torch reaches 50 mm at 10 seconds.
  (burst, later) = (weld(0, 100), weld(50, 60, 10))
  expect burst.span_by(later.head.started) == Span.between(0, 500)
  expect not burst.passed_before(later)
  expect burst.passed_before(delayed(later, 1ms))
}
