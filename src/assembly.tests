import ./burst { Head }
import ./fixtures { gouge, second_of, weld }
import ./span { Span }

const overlap = 200  // 20 mm

// Each pass's bursts, by their place in `bursts`.
fn layers_of(bursts: [Burst], repairs: [Repair] = []) -> List<List<Int>> {
  assemble(bursts, overlap, repairs).passes
    .map(pass => pass.bursts.filter_map(burst => bursts.find(burst)).sorted())
}

// The same, for bursts that run between these millimetres, five minutes apart.
fn layers(ends: [(Int, Int)]) -> List<List<Int>> {
  layers_of(List.filled_by(ends.size, i => weld(ends[i].0, ends[i].1, second: i * 300)))
}

test "whole passes stack up, in either direction" {
  expect layers([(0, 300), (300, 0), (0, 300)]) == [[0], [1], [2]]
  expect layers([]) == []
}

test "a restart stays in its pass up to the allowed overlap, and no further" {
  expect layers([(0, 150), (130, 300)]) == [[0, 1]]
  expect layers([(0, 150), (129, 300)]) == [[0], [1]]
  expect layers([(0, 300), (0, 150), (130, 300)]) == [[0], [1, 2]]
}

test "a burst that closes a gap may overlap at both ends" {
  expect layers([(0, 100), (200, 300), (80, 220)]) == [[0, 1, 2]]
}

test "back-step welding is one pass" {
  expect layers([(100, 0), (200, 95), (300, 195)]) == [[0, 1, 2]]
}

test "a seam that's filled a block at a time has one root" {
  expect layers([(0, 150), (0, 150), (140, 300), (140, 300)]) == [[0, 2], [1, 3]]
}

test "a restart in the second pass stays there, though a third has been begun" {
  restart = each((130, 300), (300, 130))
  expect layers([(0, 300), (0, 150), (0, 150), restart]) == [[0], [1, 3], [2]]
}

test "a bead across a joint in the pass below is on top of it" {
  expect layers([(0, 150), (150, 300), (135, 165)]) == [[0, 1], [2]]
}

test "a stutter joins the pass that was being welded, though the root restarted there too" {
  expect layers([(0, 150), (145, 300), (0, 150), (148, 155), (153, 160), (158, 300)])
    == [[0, 1], [2, 3, 4, 5]]
}

test "a crater fill joins the pass before it, and a false start the pass after it" {
  expect layers_of([weld(0, 300, 0), weld(300, 300, 65), weld(300, 295, 900), weld(298, 0, 910)])
    == [[0, 1], [2, 3]]
}

test "a short burst away from any restart is unassigned" {
  touch_up = weld(140, 160, 900)
  expect assemble([weld(0, 300), touch_up], overlap).unassigned
    == [Unassigned { burst: touch_up, reason: :stray }]
  expect assemble([touch_up], overlap).passes.is_empty()
}

data Leg { advance: Advance, back: Back }
type Advance = Int where 21 <= it <= 80
type Back = Int where 0 <= it <= 20
data Plan { legs: List<Leg>, is_reversed: Bool }

test "passes come back as the welder made them, however they were restarted" (plans: List<Plan>) {
  var ends = List<(Int, Int)>(), expected = List<List<Int>>()
  for plan in plans {
    var reached = 0, members = List<Int>()
    while reached < 300 {
      leg = plan.legs.get(members.size) else Leg { advance: 80, back: 20 }
      from = max(reached - leg.back, 0)
      reached = if reached + leg.advance >= 280 { 300 } else { reached + leg.advance }
      members.push(ends.size)
      ends.push(if plan.is_reversed { (300 - from, 300 - reached) } else { (from, reached) })
    }

    expected.push(members)
  }

  expect layers(ends) == expected
}

test "a stutter stays with its welder, though another's arc is burning further along" {
  expect layers_of([weld(0, 285, 0), weld(0, 300, 30, machine: 2), weld(283, 300, 59)])
    == [[0, 2], [1]]
  expect layers_of([weld(10, 300, 0), weld(0, 12, 30, machine: 2), weld(0, 300, 34, machine: 2)])
    == [[0], [1, 2]]
}

test "a stutter's own machine comes first for five minutes, before or after it, and no longer" {
  // It lasts from 1000 to 1002 seconds, and each pass takes 20.
  stutter = weld(100, 110, 1000)
  (in_root, in_cap): (List<List<Int>>, List<List<Int>>) = ([[0, 2], [1]], [[0], [1, 2]])
  (root, cap) = (weld(0, 100, 975, machine: 2), weld(100, 0, 1005, machine: 2))
  expect layers_of([weld(0, 100, 680), cap, stutter]) == in_root
  expect layers_of([weld(0, 100, 679), cap, stutter]) == in_cap
  expect layers_of([root, weld(100, 0, 1302), stutter]) == in_cap
  expect layers_of([root, weld(100, 0, 1303), stutter]) == in_root
}

test "of its own machine's bursts, a stutter joins the nearest in time" {
  (second, expected) = each<(Int, List<List<Int>>)>((50, [[0, 2], [1]]), (70, [[0], [1, 2]]))
  expect layers_of([weld(0, 100), weld(100, 0, 100), weld(100, 110, second)]) == expected
}

test "a welder who goes straight back to touch up the start of a pass stays in it" {
  expect layers_of([weld(10, 300, 0), weld(0, 12, 65), weld(0, 300, 100)]) == [[0, 1], [2]]
}

// A welder's pass is three sections of 100 mm, one every 30 seconds. Each may begin and end with a
// stutter, which lasts for this many seconds, and is 2 seconds from the rest of its section.
data Section { first: Stutter, last: Stutter }
type Stutter = Int where 0 <= it <= 4

// The ends of the first stutter, the long burst and the last stutter, if this is section `at` of
// its pass. A stutter with no length isn't welded.
fn Section.parts(self, at: Int) -> List<(Int, Int)> {
  cuts = [0, @first, 20 - @last, 20].map(second => at * 100 + second * 5)
  List.filled_by(3, part => (cuts[part], cuts[part + 1]))
}

// `lag` is how many seconds behind the last welder this one is. Under 80 or so, both burn at once.
data Welder { lag: Lag, sections: [Section; 3] }
type Lag = Int where 25 <= it <= 120

fn stuttering_pass(sections: [Section], start: Int, machine: u16) -> List<Burst> {
  var pass = List<Burst>()
  for at, section in sections {
    var second = start + at * 30
    for (from, to) in section.parts(at) {
      if from < to { pass.push(weld(from, to, second, machine: machine)) }
      second += (to - from) / 5 + 2
    }
  }

  pass
}

test "each welder's stutters stay in that welder's pass" (welders: List<Welder>) {
  var bursts = List<Burst>(), expected = List<List<Int>>(), start = 0
  for machine, welder in welders {
    start += welder.lag
    pass = stuttering_pass(welder.sections, start, u16(machine))
    expected.push(List.filled_by(pass.size, i => bursts.size + i))
    bursts += pass
  }

  expect layers_of(bursts) == expected
}

// A section that may begin and end with a stutter, and the seconds of rest before each of its
// bursts.
data Halting { section: Section, rests: [Rest; 3] }
type Rest = Int where 1 <= it <= 40
type Line = List<[Halting; 3]> where it.size <= 4

// Each welder rests, and also waits until the one in front is done with the next burst's length.
fn halting_pass(sections: [Halting], in_front: [Burst], machine: u16) -> List<Burst> {
  var pass = List<Burst>()
  for at, halting in sections {
    for part, (from, to) in halting.section.parts(at) {
      if from == to { continue }
      beneath = in_front.filter(burst => burst.span.overlap(weld(from, to).span) > 0)
      free = (beneath + pass).map(burst => second_of(burst.ended())).max() else 0
      pass.push(weld(from, to, free + halting.rests[part], machine: machine))
    }
  }

  pass
}

test "a stutter stays in its welder's pass, whoever stops or starts near it" (line: Line) {
  var bursts = List<Burst>(), expected = List<List<Int>>()
  for machine, sections in line {
    pass = halting_pass(sections, bursts, u16(machine))
    expected.push(List.filled_by(pass.size, i => bursts.size + i))
    bursts += pass
  }

  expect layers_of(bursts) == expected
}

test "a short burst is beneath a torch that has yet to reach it, and on top once that has passed" {
  // The cap passes 140 mm at 98 seconds, and is still burning at 110.
  long = [weld(0, 145, 0), weld(155, 300, 35), weld(0, 300, 70, machine: 2)]
  expect layers_of(long + [weld(140, 160, 80)]) == [[0, 1, 3], [2]]
  expect layers_of(long + [weld(140, 160, 110)]) == [[0, 1], [2]]
}

// A pass that stops at `stop` and restarts `hole` mm further on. In between it may have a stutter,
// which is `stutter` mm long and begins 2 mm back.
data Holed { stop: Stop, hole: Hole, stutter: Back? }
type Stop = Int where 100 <= it <= 115
type Hole = Int where 5 <= it <= 30

// A bead of a few centimetres near the holes, or a whole pass with one.
type Work = bead(from: BeadStart, length: BeadLength) | pass(Holed)
type BeadStart = Int where 85 <= it <= 125
type BeadLength = Int where 10 <= it <= 50

// One machine lays a root and a cap, and then does the further work. A pass's bursts are 40 seconds
// apart, and each job has 10 minutes.
fn worked_over(root: Holed, cap: Holed, further: [Work]) -> List<Burst> {
  var bursts = List<Burst>()
  for at, work in [Work.pass(root), :pass(cap)][..] + further {
    match work {
      :bead(from, length) => bursts.push(weld(from, from + length, at * 600))
      :pass(holed) => {
        bursts.push(weld(0, holed.stop, at * 600))
        if holed.stutter is some(length) {
          bursts.push(weld(holed.stop - 2, holed.stop - 2 + length, at * 600 + 40))
        }

        bursts.push(weld(holed.stop + holed.hole, 300, at * 600 + 80))
      }
    }
  }

  bursts
}

// The longest unbroken length of `burst`, in millimetres, that `pass` had welded before it began.
fn already_welded(burst: Burst, pass: [Burst]) -> Int {
  earlier = pass.filter(other => other.head.started < burst.head.started)
  var longest = 0, unbroken = 0
  for spot in burst.span.low..burst.span.high by 10 {
    is_welded = earlier.any(other => other.span.low <= spot < other.span.high)
    unbroken = if is_welded { unbroken + 1 } else { 0 }
    longest = max(longest, unbroken)
  }

  longest
}

test "no burst is in a pass below weld that it lies on, however short the bursts that laid it" (
  root: Holed,
  cap: Holed,
  further: List<Work>,
) {
  passes = assemble(worked_over(root, cap, further), overlap).passes
  for layer, pass in passes {
    for higher in passes[layer + 1..] {
      expect pass.bursts.all(burst => already_welded(burst, higher.bursts) <= 20)
    }
  }
}

// The slow way, which takes out only the first burst that's too low before it starts again.
fn assembled_slowly(bursts: [Burst]) -> Assembly {
  assembly = arrange(bursts, overlap, [])
  passes = assembly.passes
  for burst in bursts {
    layer = passes.find_where(pass => pass.bursts.has(burst)) else continue
    if passes[layer + 1..].any(higher => already_welded(burst, higher.bursts) > 20) {
      return assembled_slowly(bursts.filter(other => other != burst))
    }
  }

  assembly
}

// Each pass's bursts by their numbers, which keeps a failure short enough to read.
fn numbers_in(assembly: Assembly) -> List<List<u32>> {
  assembly.passes.map(pass => pass.bursts.map(burst => burst.head.number))
}

test "a burst is only taken out if it would be too low, and the rest go as if it weren't there" (
  root: Holed,
  cap: Holed,
  further: List<Work>,
) {
  bursts = worked_over(root, cap, further)
  expect numbers_in(assemble(bursts, overlap)) == numbers_in(assembled_slowly(bursts))
}

test "a burst isn't too low because of the stutter of one that's taken out" {
  // If the cap reaches 100 mm, the stutter lies wholly on it, and so can't join the last burst.
  (stop, expected) = each<(Int, List<List<Int>>)>(
    (90, [[0, 1, 8, 9], [2, 3], [4], [5, 6]]),
    (100, [[0, 1], [2, 3], [4], [5, 6, 8]]),
  )

  welded = [(0, 100), (105, 300), (0, stop), (105, 300), (96, 126), (95, 117), (108, 128)]
  expect layers(welded[..] + [(107, 128), (85, 96), (85, 106)]) == expected
}

test "beads that are too low at several places are all taken out" {
  root = [(0, 110), (135, 410), (435, 600)]
  cap = [(0, 115), (112, 130), (128, 415), (412, 430), (428, 600)]
  expect layers(root[..] + cap + [(105, 140), (405, 440)]) == [[0, 1, 2], [3, 4, 5, 6, 7]]
}

test "a bead in the root may lie on the cap's stutter by the allowed overlap, and no further" {
  welded = [(0, 110), (135, 300), (0, 115), (112, 130)]
  expect layers(welded[..] + [(110, 140)]) == [[0, 1, 4], [2, 3]]
  expect layers(welded[..] + [(109, 140)]) == [[0, 1], [2, 3]]
}

test "a bead that came before the cap's stutter is beneath it" {
  long = [weld(0, 110), weld(135, 300, 60), weld(0, 115, 300), weld(105, 140, 400)]
  expect layers_of(long[..] + [weld(112, 130, 900), weld(128, 300, 910)]) == [[0, 1, 3], [2, 4, 5]]
}

test "neither its own stutter nor a second bead fills the gap under a bead that's too low" {
  welded = [weld(0, 110), weld(135, 300, 60), weld(0, 115, 300), weld(112, 130, 330)]
  further = each(weld(120, 138, 910), weld(105, 140, 910))
  assembly = assemble(welded[..] + [weld(128, 300, 340), weld(105, 140, 900), further], overlap)
  expect assembly.passes[0].coverage.gaps(3000) == [Span.between(1100, 1350)]
}

test "a false start and its restart share a pass, however far they overlap" {
  expect layers([(0, 300), (0, 115), (112, 130), (105, 300)]) == [[0], [1, 2, 3]]
}

test "a refill goes in the pass that was removed, and the next goes on top of it" {
  bursts = [weld(0, 300), weld(0, 300, 100), weld(103, 166, 1100), weld(103, 166, 1200)]
  expect layers_of(bursts, [gouge(105, 165, 1, 1000)]) == [[0, 2], [1, 3]]
  expect layers_of(bursts, [gouge(105, 165, 2, 1000)]) == [[0], [1, 2], [3]]
}

test "a refill may run onto what's left by the allowed overlap, and no further" {
  repairs = [gouge(105, 165, 1, 1000)]
  expect layers_of([weld(0, 300), weld(85, 185, 1000)], repairs) == [[0, 1]]
  expect layers_of([weld(0, 300), weld(84, 185, 1000)], repairs) == [[0], [1]]
}

test "a repair moves no burst that was struck before it" {
  bursts = [weld(0, 300), weld(103, 166, 999)]
  expect layers_of(bursts, [gouge(105, 165, 1, 1000)]) == [[0], [1]]
}

test "a removed stutter doesn't make a refill too low, and one that's left does" {
  welded = [weld(0, 110), weld(135, 300, 60), weld(0, 115, 300), weld(112, 130, 330)]
  bursts = welded[..] + [weld(105, 140, 1100)]
  expect layers_of(bursts, [gouge(110, 135, 2, 1000)]) == [[0, 1, 4], [2, 3]]
  expect layers_of(bursts, [gouge(129, 135, 2, 1000)]) == [[0, 1], [2, 3]]
}

test "a burst that was still burning isn't moved by crossing the refill" {
  bursts = [weld(198, 262, 10, machine: 2), weld(0, 300)]
  expect layers_of(bursts, [gouge(20, 260, 1, 5)]) == [[0, 1]]
}

test "a burst that had yet to reach a repair lies on its refill" {
  bursts = [weld(198, 262, 10, machine: 2), weld(0, 300)]
  expect layers_of(bursts, [gouge(200, 260, 1, 5)]) == [[0], [1]]
}

test "a burst that was still burning doesn't fill a gap beneath the refill" {
  root = [weld(0, 150), weld(200, 300, 40)]
  bursts = root[..] + [weld(120, 230, 110, machine: 2), weld(190, 151, 100)]
  expect layers_of(bursts, [gouge(120, 230, 2, 105)]) == [[0, 1], [2]]
}

test "a short burst refills a short repair, by joining what's left at its edge" {
  bursts = [weld(0, 300), weld(0, 300, 100), weld(103, 122, 1100)]
  expect layers_of(bursts, [gouge(105, 120, 2, 1000)]) == [[0], [1, 2]]
}

test "a short burst can't join an end that was removed" {
  bursts = [weld(0, 150), weld(148, 300, 60), weld(145, 155, 1100)]
  expect layers_of(bursts, [gouge(100, 200, 1, 1000)]) == [[0, 1]]
}

test "a stutter joins the root's refill, though the cap once ran across its place" {
  bursts = [weld(0, 300), weld(0, 300, 100), weld(98, 150, 1100), weld(148, 155, 1115)]
  expect layers_of(bursts, [gouge(100, 200, 1, 1000)]) == [[0, 2, 3], [1]]
}

test "a refill doesn't take in an earlier stray, even if it's too long to stay in its pass" {
  bursts = [weld(0, 300), weld(70, 85, 990)]
  repairs = [gouge(105, 165, 1, 1000)]
  expect layers_of(bursts[..] + [weld(100, 170, 1010)], repairs) == [[0, 2]]
  expect layers_of(bursts[..] + [weld(80, 170, 1010)], repairs) == [[0], [2]]
}

test "a refill neither draws an earlier stutter into its pass, nor runs across it" {
  bursts = [weld(0, 300), weld(0, 100, 100), weld(98, 110, 990)]
  refill = each(weld(100, 170, 1001), weld(60, 170, 1001))
  expect layers_of(bursts[..] + [refill], [gouge(70, 165, 1, 1000)]) == [[0, 3], [1, 2]]
}

test "a false start still joins its restart, though a repair is made between them" {
  bursts = [weld(0, 300), weld(0, 10, 995), weld(198, 262, 1001, machine: 2)]
  restart = weld(8, each(150, 300), 1002)
  expect layers_of(bursts[..] + [restart], [gouge(200, 260, 1, 1000)]) == [[0, 2], [1, 3]]
}

// The repair's length, which the refill overruns by `overrun` at each end.
data Redo { from: BeadStart, length: BeadLength, pass: RepairedPass, overrun: Hole }
type RepairedPass = Int where 1 <= it <= 3

test "neither a repair nor its refill moves an earlier burst" (
  root: Holed,
  cap: Holed,
  further: List<Work>,
  redo: Redo,
) {
  earlier = worked_over(root, cap, further)
  last = earlier.max_by(burst => burst.head.started) else panic("there's a root")
  (from, to) = (redo.from, redo.from + redo.length)

  // The repair comes within a second of when the last burst reaches it, or else is struck.
  to_go = if last.span.includes(from * 10) { from - last.span.low / 10 } else { 0 }
  second = second_of(last.head.started) + to_go / 5 + 1
  refill = weld(from - redo.overrun, to + redo.overrun, second + 1)
  after = assemble(earlier + [refill], overlap, [gouge(from, to, redo.pass, second)])
  expect after.all_in_order.filter(entry => entry.burst != refill).map(entry => entry.layer)
    == assemble(earlier, overlap).all_in_order.map(entry => entry.layer)
}

test "a refill doesn't take in a stray, though that's all that the repair took from" {
  expect layers_of([weld(100, 110), weld(104, 200, 20)], [gouge(105, 120, 1, 10)]) == [[1]]
}

test "a repair ahead of the cap's torch moves neither its false start nor a touch-up on it" {
  cap = [weld(0, 12, 95, machine: 2), weld(10, 300, 100, machine: 2)]
  bursts = [weld(0, 300)][..] + cap + [weld(10, 20, 105)]
  repairs = [gouge(200, 215, each(1, 2), 110)]
  expect layers_of(bursts, repairs) == [[0], [1, 2, 3]]
  expect layers_of(bursts + [weld(198, 217, 115)], repairs)[1][..3] == [1, 2, 3]
}

test "a refill that was struck just before the repair's time takes in no earlier stray" {
  bursts = [weld(0, 300), weld(70, 85, 990), weld(95, 170, 999)]
  expect layers_of(bursts, [gouge(105, 165, 1, 1000)]) == [[0, 2]]
}

test "a short burst that had yet to reach a repair goes by what's left, and may join its refill" {
  bursts = [weld(0, 300), weld(0, 300, 100), weld(95, 112, 999), weld(110, 170, 1010)]
  expect layers_of(bursts, [gouge(105, 165, 1, 1000)]) == [[0, 2, 3], [1]]
}

// A short burst near the restarts, by the root's machine or another.
data TouchUp { from: BeadStart, length: Back, second: Second, machine: Machine }
type Second = Int where 0 <= it <= 150
type Machine = u16 where 1 <= it <= 3

// Whether the torch of `long`, at its steady 5 mm/s, had been over all of `place` by `time`.
fn had_crossed(long: Burst, place: Span, time: Moment) -> Bool {
  furthest = max((place.low - long.head.from).abs(), (place.high - long.head.from).abs())
  long.span.contains(place) and long.head.started + 20ms * furthest <= time
}

test "a short burst that lies wholly on a pass's long bursts never counts for a pass beneath" (
  root: Holed,
  cap: (Stop, Back, Lag, Bool),
  touch_ups: List<TouchUp>,
  redo: (BeadStart, BeadLength, RepairedPass, Second)?,
) {
  (stop, back, lag, is_reversed) = cap
  (from, to) = if is_reversed { (300, stop - back) } else { (stop - back, 300) }
  var bursts = List<Burst>(), repairs = List<Repair>()
  bursts += [weld(0, root.stop), weld(root.stop + root.hole, 300, 25)]
  bursts += [weld(0, stop, lag, machine: 2), weld(from, to, lag + 25, machine: 2)]
  bursts += touch_ups.map(it => weld(it.from, it.from + it.length, it.second, machine: it.machine))
  if redo is some((low, length, pass, second)) {
    repairs.push(gouge(low, low + length, pass, second))
  }

  assembly = assemble(bursts, overlap, repairs)
  for entry in assembly.all_in_order {
    short = entry.burst
    is_gouged = repairs.any(repair => repair.touches(short.span) and repair.time <= short.ended())
    if not is_short(short, overlap) or is_gouged { continue }
    places = List.filled_by(max(short.span.length() / 10, 1), i => {
      Span.between(short.span.low + i * 10, min(short.span.low + i * 10 + 10, short.span.high))
    })

    for higher in entry.layer + 1..assembly.passes.size {
      long = assembly.long_in_order.filter(other => other.layer == higher).map(other => other.burst)
      expect not places.all(place => long.any(it => had_crossed(it, place, short.head.started)))
    }
  }
}

// A root that lacks 100 to 130 mm, and these bursts of the cap, by machine 2.
fn capped(cap: [(Int, Int, Int)]) -> List<Burst> {
  [weld(0, 100), weld(130, 300, 25)][..]
    + cap.map(((from, to, second)) => weld(from, to, second, machine: 2))
}

test "a short burst is on top of bursts that cover it together, but not if they leave any of it" {
  touch_up = weld(100, 120, 200)
  expect layers_of(capped([(0, 110, 60), (110, 300, 90)]) + [touch_up]) == [[0, 1], [2, 3, 4]]
  expect layers_of(capped([(0, 110, 60), (111, 300, 90)]) + [touch_up]) == [[0, 1, 4], [2, 3]]
}

test "a burning torch covers a short burst from when it reaches that one's far end" {
  // The cap reaches 115 mm at 83 seconds.
  welded = capped([(0, 125, 60)])
  expect layers_of(welded + [weld(100, 115, 83)]) == [[0, 1], [2, 3]]
  expect layers_of(welded + [weld(100, 116, 83)]) == [[0, 1, 3], [2]]
}

test "weld that was removed covers no short burst, even one with no length at the very edge" {
  welded = capped([(0, 115, 60), (112, 300, 90)])
  short = each(weld(100, 118, 200), weld(110, 110, 200))
  expect layers_of(welded + [short], [gouge(110, 125, 2, 200)]) == [[0, 1, 4], [2, 3]]
  expect layers_of(welded + [short], [gouge(110, 125, 2, 210)]) == [[0, 1], [2, 3, 4]]
}

test "a short burst is unassigned if it lies wholly on a pass that has no end near it" {
  // The cap's two bursts weave out to 110 mm, and are struck and go out far from there.
  weaving = [(0, 60, 60), (300, 160, 100)].map(((from, to, second)) => {
    steady = weld(from, 110, second, machine: 2)
    Burst(Head { ..steady.head, to: to * 10 }, steady.samples.value)
  })

  touch_up = weld(100, 120, 200)
  expect assemble(capped([]) + weaving + [touch_up], overlap).unassigned
    == [Unassigned { burst: touch_up, reason: :stray }]
}
