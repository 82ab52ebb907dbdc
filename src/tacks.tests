import ./burst { Head }
import ./fixtures { delayed, weld }

test "the tacks are the short bursts before the first longer one, in any order" {
  tacks = [weld(0, 30), weld(290, 260, 60), weld(140, 140, 120)]
  others = [weld(0, 31, 180), weld(31, 50, 240), weld(50, 290, 300)]
  expect separate(tacks[..] + others, 300) == Separated { tacks, others }
  expect separate(others.reversed() + tacks, 300) == Separated { tacks, others: others.reversed() }
}

test "there are no tacks without a longest tack, or without a longer burst" {
  bursts = [weld(0, 0), weld(0, 30, 60), weld(0, 290, 120)]
  expect separate(bursts, each<Distance?>(none, 2900)) == Separated { others: bursts }
  expect separate([], 300) == Separated { others: [] }
}

test "a tack may still be burning, but can't be struck at the same time as the longer burst" {
  (root, tied) = (weld(0, 290, 60, machine: 2), weld(260, 290, 60))
  earlier = delayed(tied, -1ms)
  expect separate([tied, root], 300) == Separated { others: [tied, root] }
  expect separate([earlier, root], 300) == Separated { tacks: [earlier], others: [root] }
}

test "a burst's length is all that the torch visited, wherever it went out" {
  out = weld(0, 40)
  bursts = [Burst(Head { ..out.head, to: 100 }, out.samples.value), weld(0, 290, 60)]
  expect separate(bursts, 300).tacks.is_empty()
}
