import ./assembly { assemble }
import ./fixtures { gouge, second_of, weld }
import ./layer_fixtures {
  BeadLength, BeadStart, HoleLength, Holed, RepairedPass, Work, layers_of, overlap, worked_over,
}

test "a refill goes in the pass that was removed, and the next goes on top of it" {
  bursts = [weld(0, 300), weld(0, 300, 100), weld(103, 166, 1100), weld(103, 166, 1200)]
  expect layers_of(bursts, [gouge(105, 165, 1, 1000)]) == [[0, 2], [1, 3]]
  expect layers_of(bursts, [gouge(105, 165, 2, 1000)]) == [[0], [1, 2], [3]]
}

test "a refill may run onto what's left by the allowed overlap, and no further" {
  repairs = [gouge(105, 165, 1, 1000)]
  expect layers_of([weld(0, 300), weld(85, 185, 1000)], repairs) == [[0, 1]]
  expect layers_of([weld(0, 300), weld(84, 185, 1000)], repairs) == [[0], [1]]
}

test "a repair moves no burst that was struck before it" {
  bursts = [weld(0, 300), weld(103, 166, 999)]
  expect layers_of(bursts, [gouge(105, 165, 1, 1000)]) == [[0], [1]]
}

test "a removed stutter doesn't make a refill too low, and one that's left does" {
  welded = [weld(0, 110), weld(135, 300, 60), weld(0, 115, 300), weld(112, 130, 330)]
  bursts = welded[..] + [weld(105, 140, 1100)]
  expect layers_of(bursts, [gouge(110, 135, 2, 1000)]) == [[0, 1, 4], [2, 3]]
  expect layers_of(bursts, [gouge(129, 135, 2, 1000)]) == [[0, 1], [2, 3]]
}

test "a burst that was still burning isn't moved by crossing the refill" {
  bursts = [weld(198, 262, 10, machine: 2), weld(0, 300)]
  expect layers_of(bursts, [gouge(20, 260, 1, 5)]) == [[0, 1]]
}

test "a burst that had yet to reach a repair lies on its refill" {
  bursts = [weld(198, 262, 10, machine: 2), weld(0, 300)]
  expect layers_of(bursts, [gouge(200, 260, 1, 5)]) == [[0], [1]]
}

test "a burst that was still burning doesn't fill a gap beneath the refill" {
  root = [weld(0, 150), weld(200, 300, 40)]
  bursts = root[..] + [weld(120, 230, 110, machine: 2), weld(190, 151, 100)]
  expect layers_of(bursts, [gouge(120, 230, 2, 105)]) == [[0, 1], [2]]
}

test "a short burst refills a short repair, by joining what's left at its edge" {
  bursts = [weld(0, 300), weld(0, 300, 100), weld(103, 122, 1100)]
  expect layers_of(bursts, [gouge(105, 120, 2, 1000)]) == [[0], [1, 2]]
}

test "a short burst can't join an end that was removed" {
  bursts = [weld(0, 150), weld(148, 300, 60), weld(145, 155, 1100)]
  expect layers_of(bursts, [gouge(100, 200, 1, 1000)]) == [[0, 1]]
}

test "a stutter joins the root's refill, though the cap once ran across its place" {
  bursts = [weld(0, 300), weld(0, 300, 100), weld(98, 150, 1100), weld(148, 155, 1115)]
  expect layers_of(bursts, [gouge(100, 200, 1, 1000)]) == [[0, 2, 3], [1]]
}

test "a refill doesn't take in an earlier stray, even if it's too long to stay in its pass" {
  bursts = [weld(0, 300), weld(70, 85, 990)]
  repairs = [gouge(105, 165, 1, 1000)]
  expect layers_of(bursts[..] + [weld(100, 170, 1010)], repairs) == [[0, 2]]
  expect layers_of(bursts[..] + [weld(80, 170, 1010)], repairs) == [[0], [2]]
}

test "a refill neither draws an earlier stutter into its pass, nor runs across it" {
  bursts = [weld(0, 300), weld(0, 100, 100), weld(98, 110, 990)]
  refill = each(weld(100, 170, 1001), weld(60, 170, 1001))
  expect layers_of(bursts[..] + [refill], [gouge(70, 165, 1, 1000)]) == [[0, 3], [1, 2]]
}

test "a false start still joins its restart, though a repair is made between them" {
  bursts = [weld(0, 300), weld(0, 10, 995), weld(198, 262, 1001, machine: 2)]
  restart = weld(8, each(150, 300), 1002)
  expect layers_of(bursts[..] + [restart], [gouge(200, 260, 1, 1000)]) == [[0, 2], [1, 3]]
}

// The repair's length, which the refill overruns by `overrun` at each end.
data Redo { from: BeadStart, length: BeadLength, pass: RepairedPass, overrun: HoleLength }

test "neither a repair nor its refill moves an earlier burst" (
  root: Holed,
  cap: Holed,
  further: List<Work>,
  redo: Redo,
) {
  earlier = worked_over(root, cap, further)
  last = earlier.max_by(burst => burst.head.started) else panic("there's a root")
  (from, to) = (redo.from, redo.from + redo.length)

  // The repair comes within a second of when the last burst reaches it, or else is struck.
  to_go = if last.span.includes(from * 10) { from - last.span.low / 10 } else { 0 }
  second = second_of(last.head.started) + to_go / 5 + 1
  refill = weld(from - redo.overrun, to + redo.overrun, second + 1)
  after = assemble(earlier + [refill], overlap, [gouge(from, to, redo.pass, second)])
  expect after.all_in_order.filter(entry => entry.burst != refill).map(entry => entry.layer)
    == assemble(earlier, overlap).all_in_order.map(entry => entry.layer)
}

test "a refill doesn't take in a stray, though that's all that the repair took from" {
  expect layers_of([weld(100, 110), weld(104, 200, 20)], [gouge(105, 120, 1, 10)]) == [[1]]
}

test "a repair ahead of the cap's torch moves neither its false start nor a touch-up on it" {
  cap = [weld(0, 12, 95, machine: 2), weld(10, 300, 100, machine: 2)]
  bursts = [weld(0, 300)][..] + cap + [weld(10, 20, 105)]
  repairs = [gouge(200, 215, each(1, 2), 110)]
  expect layers_of(bursts, repairs) == [[0], [1, 2, 3]]
  expect layers_of(bursts + [weld(198, 217, 115)], repairs)[1][..3] == [1, 2, 3]
}

test "a refill that was struck just before the repair's time takes in no earlier stray" {
  bursts = [weld(0, 300), weld(70, 85, 990), weld(95, 170, 999)]
  expect layers_of(bursts, [gouge(105, 165, 1, 1000)]) == [[0, 2]]
}

test "a short burst that had yet to reach a repair goes by what's left, and may join its refill" {
  bursts = [weld(0, 300), weld(0, 300, 100), weld(95, 112, 999), weld(110, 170, 1010)]
  expect layers_of(bursts, [gouge(105, 165, 1, 1000)]) == [[0, 2, 3], [1]]
}
