import ./fixtures { weld }

fn at(distance: Distance) -> Sample? { Sample { centivolts: 2500, deciamps: 2000, distance } }

test "a span reaches as far as the torch is known to have gone, and no further" {
  head = weld(10, 20).head
  expect Burst(head, []).span == Span.between(100, 200)
  expect Burst(head, [at(150), none, at(200)]).span == Span.between(100, 200)
  expect Burst(head, [at(90), none, at(230), at(200)]).span == Span.between(90, 230)
}

// The claims about layers call `ended` and `time_apart`, and so can't check them.
test "a burst lasts for the samples that its head counts, even if they're lost" {
  whole = weld(0, 100)
  burst = each(whole, Burst(whole.head, []))
  expect burst.ended() - burst.head.started == 20s
  expect burst.time_apart(weld(0, 5, 26)) == 6s and weld(0, 5, 26).time_apart(burst) == 6s
  expect burst.time_apart(weld(0, 5, 10)) == 0s
}

test "another machine's burst is as far off in time as its nearer end" {
  other = weld(0, 100, machine: 2)
  expect weld(0, 5, 8).time_apart(other) == 8s
  expect weld(95, 100, 8).time_apart(other) == 11s
  expect weld(0, 5, 26).time_apart(other) == 26s
}

test "the torch passes a point at the same time, whichever samples are missing" {
  whole = weld(100, 0)
  burst = each(whole, weld(100, 0, missing: [0, 38, 39, 40, 99]), Burst(whole.head, []))
  (point, elapsed) = each((1000, 0s), (605, 7.9s), (0, 20s))
  expect burst.time_at(point) - burst.head.started == elapsed
}
