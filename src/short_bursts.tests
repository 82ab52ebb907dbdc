import ./assembly { assemble }
import ./burst { Head }
import ./fixtures { gouge, second_of, weld }
import ./layer_fixtures {
  Back, BeadLength, BeadStart, Holed, RepairedPass, Stop, layers, layers_of, overlap,
}
import ./stacking { is_short }
import ./unassigned { Unassigned }

test "a stutter joins the pass that was being welded, though the root restarted there too" {
  expect layers([(0, 150), (145, 300), (0, 150), (148, 155), (153, 160), (158, 300)])
    == [[0, 1], [2, 3, 4, 5]]
}

test "a crater fill joins the pass before it, and a false start the pass after it" {
  expect layers_of([weld(0, 300, 0), weld(300, 300, 65), weld(300, 295, 900), weld(298, 0, 910)])
    == [[0, 1], [2, 3]]
}

test "a short burst away from any restart is unassigned" {
  touch_up = weld(140, 160, 900)
  expect assemble([weld(0, 300), touch_up], overlap).unassigned
    == [Unassigned { burst: touch_up, reason: :stray }]
  expect assemble([touch_up], overlap).passes.is_empty()
}

test "a stutter stays with its welder, though another's arc is burning further along" {
  expect layers_of([weld(0, 285, 0), weld(0, 300, 30, machine: 2), weld(283, 300, 59)])
    == [[0, 2], [1]]
  expect layers_of([weld(10, 300, 0), weld(0, 12, 30, machine: 2), weld(0, 300, 34, machine: 2)])
    == [[0], [1, 2]]
}

test "a stutter's own machine comes first for five minutes, before or after it, and no longer" {
  // It lasts from 1000 to 1002 seconds, and each pass takes 20.
  stutter = weld(100, 110, 1000)
  (in_root, in_cap): (List<List<Int>>, List<List<Int>>) = ([[0, 2], [1]], [[0], [1, 2]])
  (root, cap) = (weld(0, 100, 975, machine: 2), weld(100, 0, 1005, machine: 2))
  expect layers_of([weld(0, 100, 680), cap, stutter]) == in_root
  expect layers_of([weld(0, 100, 679), cap, stutter]) == in_cap
  expect layers_of([root, weld(100, 0, 1302), stutter]) == in_cap
  expect layers_of([root, weld(100, 0, 1303), stutter]) == in_root
}

test "of its own machine's bursts, a stutter joins the nearest in time" {
  (second, expected) = each<(Int, List<List<Int>>)>((50, [[0, 2], [1]]), (70, [[0], [1, 2]]))
  expect layers_of([weld(0, 100), weld(100, 0, 100), weld(100, 110, second)]) == expected
}

test "a welder who goes straight back to touch up the start of a pass stays in it" {
  expect layers_of([weld(10, 300, 0), weld(0, 12, 65), weld(0, 300, 100)]) == [[0, 1], [2]]
}

// A welder's pass is three sections of 100 mm, one every 30 seconds. Each may begin and end with a
// stutter, which lasts for this many seconds, and is 2 seconds from the rest of its section.
data Section { first: Stutter, last: Stutter }
type Stutter = Int where 0 <= it <= 4

// The ends of the first stutter, the long burst and the last stutter, if this is section `at` of
// its pass. A stutter with no length isn't welded.
fn Section.parts(self, at: Int) -> List<(Int, Int)> {
  cuts = [0, @first, 20 - @last, 20].map(second => at * 100 + second * 5)
  List.filled_by(3, part => (cuts[part], cuts[part + 1]))
}

// `lag` is how many seconds behind the last welder this one is. Under 80 or so, both burn at once.
data Welder { lag: Lag, sections: [Section; 3] }
type Lag = Int where 25 <= it <= 120

fn stuttering_pass(sections: [Section], start: Int, machine: u16) -> List<Burst> {
  var pass = List<Burst>()
  for at, section in sections {
    var second = start + at * 30
    for (from, to) in section.parts(at) {
      if from < to { pass.push(weld(from, to, second, machine: machine)) }
      second += (to - from) / 5 + 2
    }
  }

  pass
}

test "each welder's stutters stay in that welder's pass" (welders: List<Welder>) {
  var bursts = List<Burst>(), expected = List<List<Int>>(), start = 0
  for machine, welder in welders {
    start += welder.lag
    pass = stuttering_pass(welder.sections, start, u16(machine))
    expected.push(List.filled_by(pass.size, i => bursts.size + i))
    bursts += pass
  }

  expect layers_of(bursts) == expected
}

// A section that may begin and end with a stutter, and the seconds of rest before each of its
// bursts.
data Halting { section: Section, rests: [Rest; 3] }
type Rest = Int where 1 <= it <= 40
type Line = List<[Halting; 3]> where it.size <= 4

// Each welder rests, and also waits until the one in front is done with the next burst's length.
fn halting_pass(sections: [Halting], in_front: [Burst], machine: u16) -> List<Burst> {
  var pass = List<Burst>()
  for at, halting in sections {
    for part, (from, to) in halting.section.parts(at) {
      if from == to { continue }
      beneath = in_front.filter(burst => burst.span.overlap(weld(from, to).span) > 0)
      free = (beneath + pass).map(burst => second_of(burst.ended())).max() else 0
      pass.push(weld(from, to, free + halting.rests[part], machine: machine))
    }
  }

  pass
}

test "a stutter stays in its welder's pass, whoever stops or starts near it" (line: Line) {
  var bursts = List<Burst>(), expected = List<List<Int>>()
  for machine, sections in line {
    pass = halting_pass(sections, bursts, u16(machine))
    expected.push(List.filled_by(pass.size, i => bursts.size + i))
    bursts += pass
  }

  expect layers_of(bursts) == expected
}

test "a short burst is beneath a torch that has yet to reach it, and on top once that has passed" {
  // The cap passes 140 mm at 98 seconds, and is still burning at 110.
  long = [weld(0, 145, 0), weld(155, 300, 35), weld(0, 300, 70, machine: 2)]
  expect layers_of(long + [weld(140, 160, 80)]) == [[0, 1, 3], [2]]
  expect layers_of(long + [weld(140, 160, 110)]) == [[0, 1], [2]]
}

// A short burst near the restarts, by the root's machine or another.
data TouchUp { from: BeadStart, length: Back, second: Second, machine: Machine }
type Second = Int where 0 <= it <= 150
type Machine = u16 where 1 <= it <= 3

// Whether the torch of `long`, at its steady 5 mm/s, had been over all of `place` by `time`.
fn had_crossed(long: Burst, place: Span, time: Moment) -> Bool {
  furthest = max((place.low - long.head.from).abs(), (place.high - long.head.from).abs())
  long.span.contains(place) and long.head.started + 20ms * furthest <= time
}

test "a short burst that lies wholly on a pass's long bursts never counts for a pass beneath" (
  root: Holed,
  cap: (Stop, Back, Lag, Bool),
  touch_ups: List<TouchUp>,
  redo: (BeadStart, BeadLength, RepairedPass, Second)?,
) {
  (stop, back, lag, is_reversed) = cap
  (from, to) = if is_reversed { (300, stop - back) } else { (stop - back, 300) }
  var bursts = List<Burst>(), repairs = List<Repair>()
  bursts += [weld(0, root.stop), weld(root.stop + root.hole, 300, 25)]
  bursts += [weld(0, stop, lag, machine: 2), weld(from, to, lag + 25, machine: 2)]
  bursts += touch_ups.map(it => weld(it.from, it.from + it.length, it.second, machine: it.machine))
  if redo is some((low, length, pass, second)) {
    repairs.push(gouge(low, low + length, pass, second))
  }

  assembly = assemble(bursts, overlap, repairs)
  for entry in assembly.all_in_order {
    short = entry.burst
    is_gouged = repairs.any(repair => repair.touches(short.span) and repair.time <= short.ended())
    if not is_short(short, overlap) or is_gouged { continue }
    places = List.filled_by(max(short.span.length() / 10, 1), i => {
      Span.between(short.span.low + i * 10, min(short.span.low + i * 10 + 10, short.span.high))
    })

    for higher in entry.layer + 1..assembly.passes.size {
      long = assembly.long_in_order.filter(other => other.layer == higher).map(other => other.burst)
      expect not places.all(place => long.any(it => had_crossed(it, place, short.head.started)))
    }
  }
}

// A root that lacks 100 to 130 mm, and these bursts of the cap, by machine 2.
fn capped(cap: [(Int, Int, Int)]) -> List<Burst> {
  [weld(0, 100), weld(130, 300, 25)][..]
    + cap.map(((from, to, second)) => weld(from, to, second, machine: 2))
}

test "a short burst is on top of bursts that cover it together, but not if they leave any of it" {
  touch_up = weld(100, 120, 200)
  expect layers_of(capped([(0, 110, 60), (110, 300, 90)]) + [touch_up]) == [[0, 1], [2, 3, 4]]
  expect layers_of(capped([(0, 110, 60), (111, 300, 90)]) + [touch_up]) == [[0, 1, 4], [2, 3]]
}

test "a burning torch covers a short burst from when it reaches that one's far end" {
  // The cap reaches 115 mm at 83 seconds.
  welded = capped([(0, 125, 60)])
  expect layers_of(welded + [weld(100, 115, 83)]) == [[0, 1], [2, 3]]
  expect layers_of(welded + [weld(100, 116, 83)]) == [[0, 1, 3], [2]]
}

test "weld that was removed covers no short burst, even one with no length at the very edge" {
  welded = capped([(0, 115, 60), (112, 300, 90)])
  short = each(weld(100, 118, 200), weld(110, 110, 200))
  expect layers_of(welded + [short], [gouge(110, 125, 2, 200)]) == [[0, 1, 4], [2, 3]]
  expect layers_of(welded + [short], [gouge(110, 125, 2, 210)]) == [[0, 1], [2, 3, 4]]
}

test "a short burst is unassigned if it lies wholly on a pass that has no end near it" {
  // The cap's two bursts weave out to 110 mm, and are struck and go out far from there.
  weaving = [(0, 60, 60), (300, 160, 100)].map(((from, to, second)) => {
    steady = weld(from, 110, second, machine: 2)
    Burst(Head { ..steady.head, to: to * 10 }, steady.samples.value)
  })

  touch_up = weld(100, 120, 200)
  expect assemble(capped([]) + weaving + [touch_up], overlap).unassigned
    == [Unassigned { burst: touch_up, reason: :stray }]
}
