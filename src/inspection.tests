import ./fixtures { gouge, weld }
import ./heat { Verdict }
import ./unassigned { Reason }

// Seam 7 is 100 mm long, and has a root of about 1 kJ/mm and a cap of about 1.5.
fn inspected(
  bursts: [Burst],
  repairs: [Repair] = [],
  longest_tack: Distance? = none,
) -> Inspection {
  allowed = SeamLimits {
    length: 1000,
    bands: [Band { min: 0.8, max: 1.2 }, Band { min: 1.3, max: 1.7 }],
  }

  settings = Settings { restart_overlap: 200, stretch_length: 500, longest_tack }
  inspect(bursts, Map.of_pairs([(u32(7), allowed)]), settings, repairs)
}

fn seam_of(bursts: [Burst], repairs: [Repair] = [], longest_tack: Distance? = none) -> Seam {
  inspected(bursts, repairs, longest_tack).seams[0]
}

fn Seam.reasons(self) -> List<Reason> { @unassigned.map(entry => entry.reason) }

fn Seam.verdicts(self) -> List<List<Verdict>> {
  @passes.map(pass => pass.stretches.map(stretch => stretch.verdict(pass.band)))
}

test "each pass is held to its own limits, and an extra pass has none" {
  expect seam_of([weld(0, 100, 60, amps: 300), weld(0, 100)]).verdicts()
    == [[:within, :within], [:within, :within]]
  expect seam_of([weld(0, 100, amps: 300), weld(0, 100, 60), weld(0, 50, 120)]).verdicts()
    == [[:too_hot, :too_hot], [:too_cold, :too_cold], [:no_limits]]
}

test "a pass that nobody welded is one long gap" {
  expect seam_of([weld(0, 60)]).passes.map(pass => pass.gaps)
    == [[Span.between(600, 1000)], [Span.between(0, 1000)]]
}

test "a root that lost its samples is still the root" {
  expect seam_of([Burst(weld(0, 100).head, []), weld(0, 100, 60, amps: 300)]).verdicts()
    == [[:missing_samples, :missing_samples], [:within, :within]]
}

test "the missing samples of an unassigned burst count for every pass" {
  sound = [weld(0, 100), weld(0, 100, 60, amps: 300)]
  (burst, reason) = each(
    (Burst(weld(60, 70, 120).head, []), Reason.stray),
    (weld(60, 130, 120, missing: [5]), Reason.off_seam),
    (weld(0, 100, missing: [70]), Reason.conflicting),
  )

  expect seam_of(sound + [burst]).unassigned == [Unassigned { burst, reason }]
  expect seam_of(sound + [burst]).verdicts()
    == [[:within, :missing_samples], [:within, :missing_samples]]
}

test "a damaged copy of a whole burst, or an unassigned burst with all its samples, spoils nothing" {
  other = each(Burst(weld(0, 100).head, []), weld(60, 70, 120))
  expect seam_of([weld(0, 100), other]).verdicts() == [[:within, :within], []]
}

test "a welder who follows another lays the second pass" {
  expect seam_of([weld(0, 50), weld(0, 100, 8, amps: 300, machine: 2), weld(50, 100, 12)])
      .verdicts()
    == [[:within, :within], [:within, :within]]
}

test "a burst may run off the end of the seam by as much as a restart overlaps" {
  expect seam_of([weld(0, 120)]).unassigned.is_empty()
  expect seam_of([weld(0, 121)]).unassigned[0].reason == :off_seam
}

test "bursts with no seam or an unknown one are unassigned" {
  expect inspected([weld(0, 50, seam: 0), weld(0, 50, seam: 8)]).seamless.map(entry => entry.reason)
    == [:no_seam, :unknown_seam]
}

type Point = Int where 0 <= it <= 130

test "neither the order of the recordings nor a second copy changes a pass" (
  ends: List<(Point, Point, Point)>,
) {
  bursts = List.filled_by(ends.size, i => {
    weld(ends[i].0, ends[i].1, i / 2 * 30, machine: u16(i % 2), missing: [ends[i].2])
  })

  expect seam_of(bursts.reversed() + bursts).passes == seam_of(bursts).passes
}

test "a short burst on the cap doesn't fill a gap in the root" {
  touch_up = weld(43, 57, 900)
  seam = seam_of([weld(0, 45), weld(55, 100, 15), weld(0, 100, 300), touch_up])
  expect seam.passes.map(pass => pass.gaps) == [[Span.between(450, 550)], []]
  expect seam.unassigned == [Unassigned { burst: touch_up, reason: :stray }]
}

test "a tack under the root doesn't fill a gap in the cap" {
  tack = weld(43, 57)
  seam = seam_of([tack, weld(0, 100, 60), weld(0, 45, 300), weld(55, 100, 315)])
  expect seam.passes.map(pass => pass.gaps) == [[], [Span.between(450, 550)]]
  expect seam.unassigned == [Unassigned { burst: tack, reason: :stray }]
}

test "a short burst between two passes fills a gap in either" {
  (whole, halves) = each(
    (weld(0, 100, 300), [weld(0, 45), weld(55, 100, 15)]),
    (weld(0, 100), [weld(0, 45, 300), weld(55, 100, 315)]),
  )

  seam = seam_of([whole, halves[0], halves[1], weld(43, 57, 150)])
  expect seam.passes.map(pass => pass.gaps) == [[], []]
}

test "a damaged copy of a burst that's off the seam spoils nothing" {
  whole = weld(0, 130, 60)
  bursts = [weld(0, 100), whole, Burst(whole.head, [])]
  expect seam_of(bursts).verdicts() == [[:within, :within], []]
  expect seam_of(bursts).unassigned.map(entry => entry.reason) == [:off_seam, :duplicate]
}

// Bursts with the same `minute` are copies of each other, which may disagree.
data Export { from: Point, to: Point, minute: Minute, is_copy_damaged: Bool }
type Minute = Int where 0 <= it <= 5

test "a further copy of any burst, whole or damaged, only adds a duplicate" (
  exports: List<Export>,
) {
  bursts = exports.map(export => weld(export.from, export.to, export.minute * 60))
  copies = List.filled_by(bursts.size, i => {
    if exports[i].is_copy_damaged { Burst(bursts[i].head, []) } else { bursts[i] }
  })

  (alone, copied) = (seam_of(bursts), seam_of(bursts + copies))
  expect copied.passes == alone.passes
  expect copied.unassigned.filter(entry => entry.reason != :duplicate)
    == alone.unassigned.filter(entry => entry.reason != :duplicate)
}

fn root_and_cap() -> List<Burst> { [weld(0, 100), weld(0, 100, 60, amps: 300)] }

test "removed weld is a gap in its pass and those above, and its burst stays as recorded" {
  hole = [Span.between(300, 600)]
  (pass, gaps) = each<(Int, List<List<Span>>)>((1, [hole, hole]), (2, [[], hole]))
  seam = seam_of(root_and_cap(), [gouge(30, 60, pass, 100)])
  expect seam.passes.map(checked => checked.gaps) == gaps
  expect seam.passes.flat_map(checked => checked.bursts) == root_and_cap()
}

test "a repair takes nothing from another seam" {
  expect seam_of(root_and_cap(), [gouge(30, 60, 1, 100, seam: 8)]).passes
    == seam_of(root_and_cap()).passes
}

test "a burst with nothing left is unassigned, and its missing samples spoil nothing" {
  damaged = Burst(weld(0, 100, 60).head, [])
  bursts = [weld(0, 100), damaged, weld(0, 100, 200, amps: 300)]
  repairs = [gouge(0, 100, 2, 100)]
  expect seam_of(bursts, repairs).unassigned == [Unassigned { burst: damaged, reason: :removed }]
  expect seam_of(bursts, repairs).verdicts() == [[:within, :within], [:within, :within]]
}

test "a stray is removed only if later repairs from pass 1 took all of it" {
  stray = Burst(weld(40, 55, 90).head, [])
  (repairs, reason, verdict) = each<(List<Repair>, Reason, Verdict)>(
    ([gouge(40, 55, 1, 100)], :removed, :within),
    ([gouge(40, 50, 1, 100), gouge(50, 55, 1, 110)], :removed, :within),
    ([gouge(41, 55, 1, 100)], :stray, :missing_samples),
    ([gouge(40, 50, 1, 100), gouge(50, 55, 2, 110)], :stray, :missing_samples),
  )

  bursts = root_and_cap() + [stray, weld(35, 60, 200)]
  expect seam_of(bursts, repairs).unassigned == [Unassigned { burst: stray, reason }]
  expect seam_of(bursts, repairs).verdicts()[0] == [verdict, verdict]
}

test "a burst that's off the seam counts as before, though a repair covers it" {
  seam = seam_of([weld(90, 130)], [gouge(0, 200, 1, 100)])
  expect seam.unassigned.map(entry => entry.reason) == [:off_seam]
}

test "a pass beyond the limits disappears once nothing is left of it, or of any above it" {
  bursts = root_and_cap() + [weld(30, 60, 120), weld(30, 70, 150)]
  (repair, counts) = each<(Repair, List<Int>)>(
    (gouge(30, 70, 3, 200), [1, 1]),
    (gouge(30, 60, 3, 200), [1, 1, 0, 1]),
    (gouge(0, 100, 1, 200), [0, 0]),
  )

  expect seam_of(bursts, [repair]).passes.map(pass => pass.bursts.size) == counts
}

test "a repair has nothing to remove at a wrong time, place or pass, or where another has been" {
  first = gouge(30, 60, 2, 100)
  second = each(
    gouge(0, 20, 2, 60),
    gouge(100, 120, 1, 100),
    gouge(0, 100, 3, 100),
    gouge(30, 60, 2, 100),
    gouge(40, 50, 2, 200),
  )

  repairs = [first, second].sorted_by(repair => repair.time)
  expect seam_of(root_and_cap(), repairs).idle_repairs == [second]
}

test "of two repairs at one time, the first in the file takes the weld" {
  (narrow, wide) = (gouge(40, 50, 1, 100), gouge(30, 60, 1, 100))
  expect seam_of(root_and_cap(), [narrow, wide]).idle_repairs.is_empty()
  expect seam_of(root_and_cap(), [wide, narrow]).idle_repairs == [narrow]
}

test "a stray is weld to remove, even if it has no length" {
  stray = each(weld(40, 50), weld(30, 30))
  expect seam_of([stray], [gouge(30, 60, 1, 100)]).idle_repairs.is_empty()
  expect seam_of([stray], [gouge(30, 60, 2, 100)]).idle_repairs.size == 1
}

// A job is a burst that's too long to be a stutter, or a repair. Both are in whole millimetres.
type Job =
  | bead(from: Place, length: BeadLength)
  | repair(from: Place, length: CutLength, PassNumber)

type Place = Int where 0 <= it <= 60
type BeadLength = Int where 21 <= it <= 60
type CutLength = Int where 1 <= it <= 60
type PassNumber = Int where 1 <= it <= 3

// The slow way. Each pass is the set of millimetres that each of its bursts, by number, has left.
data Model { passes: List<List<(Int, Set<Int>)>> = [[], []], idle: Int = 0 }

fn Model.is_welded(self, layer: Int, spot: Int) -> Bool {
  @passes[layer].any(((_, spots)) => spots.has(spot))
}

fn Model.weld(edit self, number: Int, from: Int, to: Int) {
  var layer = 0, spots = Set<Int>()
  for below in 0..@passes.size {
    var unbroken = 0
    for spot in from..to {
      unbroken = if @is_welded(below, spot) { unbroken + 1 } else { 0 }
      if unbroken > 20 { layer = below + 1 }
    }
  }

  for spot in from..to { spots.add(spot) }
  @passes.grow_to(layer + 1, [])
  @passes[layer].push((number, spots))
}

fn Model.gouge(edit self, from: Int, to: Int, pass: Int) {
  var has_taken = false
  for layer in pass - 1..@passes.size {
    for edit burst in @passes[layer] {
      if burst.1.any(spot => from <= spot < to) { has_taken = true }
      burst.1.retain(spot => spot < from or spot >= to)
    }

    @passes[layer].retain(((_, spots)) => not spots.is_empty())
  }

  if not has_taken { @idle += 1 }
  while @passes.size > 2 and @passes[@passes.size - 1].is_empty() { _ = @passes.pop() }
}

test "passes, gaps and bead are what doing each job in turn would leave" (jobs: List<Job>) {
  var model = Model {}, bursts = List<Burst>(), repairs = List<Repair>()
  for at, job in jobs {
    match job {
      :bead(from, length) => {
        bursts.push(weld(from, from + length, at * 60))
        model.weld(at * 60, from, from + length)
      }
      :repair(from, length, pass) => {
        repairs.push(gouge(from, from + length, pass, at * 60))
        model.gouge(from, from + length, pass)
      }
    }
  }

  seam = seam_of(bursts, repairs)
  expect seam.passes.map(pass => pass.bursts.map(burst => Int(burst.head.number)))
    == model.passes.map(pass => pass.map(((number, _)) => number))
  expect seam.unassigned.map(entry => entry.reason)
    == List.filled(bursts.size - model.passes.sum(pass => pass.size), Reason.removed)
  expect seam.idle_repairs.size == model.idle
  for layer, pass in seam.passes {
    for spot in 0..100 {
      expect pass.gaps.any(gap => gap.low <= spot * 10 < gap.high) != model.is_welded(layer, spot)
    }

    expect pass.stretches.sum(stretch => stretch.bead)
      == model.passes[layer].sum(((_, spots)) => spots.size * 10)
    expect pass.stretches.all(stretch => stretch.heat_input(:half_even) == 1000)
  }
}

// A long burst, in either direction, that may have lost its samples.
data Bead { from: Place, length: BeadLength, is_reversed: Bool, is_damaged: Bool }

fn Bead.struck_at(self, second: Int) -> Burst {
  (low, high) = (@from, @from + @length)
  whole = if @is_reversed { weld(high, low, second) } else { weld(low, high, second) }
  if @is_damaged { Burst(whole.head, []) } else { whole }
}

type Delay = Int where 1 <= it <= 12

test "a repair during a burst is as if made before it, unless the torch had reached its length" (
  before: List<Bead>,
  burning: Bead,
  after: List<Bead>,
  cut: (Place, CutLength, PassNumber),
  delay: Delay,
) {
  beads = before + [burning] + after
  bursts = List.filled_by(beads.size, i => beads[i].struck_at(i * 60))
  (struck, start) = (before.size * 60, bursts[before.size].head.from / 10)
  (from, to, pass) = (cut.0, cut.0 + cut.1, cut.2)

  // The torch goes 5 mm in a second.
  has_reached = List
    .filled_by(min(5 * delay, burning.length + 1), gone => {
      if burning.is_reversed { start - gone } else { start + gone }
    })
    .any(point => from <= point <= to)

  in_turn = gouge(from, to, pass, if has_reached { struck + 30 } else { struck })
  expected = seam_of(bursts, [in_turn])
  seam = seam_of(bursts, [gouge(from, to, pass, struck + delay)])
  expect seam.passes.map(it => it.gaps) == expected.passes.map(it => it.gaps)
  expect seam.passes == expected.passes and seam.unassigned == expected.unassigned
  expect seam.idle_repairs.size == expected.idle_repairs.size
}

// The seam, with tacks of up to 40 mm.
fn tacked(bursts: [Burst], repairs: [Repair] = []) -> Seam { seam_of(bursts, repairs, 400) }

fn later_root_and_cap() -> List<Burst> { [weld(0, 100, 600), weld(0, 100, 660, amps: 300)] }

test "a tack makes no layer, and neither its heat nor its arc being out counts" {
  tack = each(weld(0, 40, amps: 900), weld(0, 10, amps: 900), weld(60, 100, arc_out: [5]))
  seam = tacked(later_root_and_cap() + [tack])
  expect seam.passes == tacked(later_root_and_cap()).passes
  expect seam.unassigned == [Unassigned { burst: tack, reason: :tack }]
}

test "a tack fills no gap, whether it's as short as a stutter or not" {
  tack = each(weld(43, 57), weld(35, 65))
  seam = tacked([tack, weld(0, 45, 60), weld(55, 100, 120)])
  expect seam.passes[0].gaps == [Span.between(450, 550)]
  expect seam.reasons() == [:tack]
}

test "a tack's missing samples count for every pass, unless it was all ground out" {
  tack = each(weld(10, 40, missing: [5]), Burst(weld(10, 40).head, []))
  bursts = later_root_and_cap() + [tack]
  spoiled: List<Verdict> = [:missing_samples, :within]
  expect tacked(bursts).verdicts() == [spoiled, spoiled]
  expect tacked(bursts, [gouge(11, 40, 1, 100)]).verdicts() == [spoiled, spoiled]
  expect tacked(bursts, [gouge(10, 40, 1, 100)]).verdicts()
    == [[:within, :within], [:within, :within]]
}

test "an unused copy, or a burst off the seam, is no tack and doesn't end the tacking" {
  (other, reason) = each(
    (weld(0, 30), Reason.duplicate),
    (Burst(weld(0, 100).head, []), Reason.conflicting),
    (weld(100, 130, 30), Reason.off_seam),
    (weld(0, 130, 30), Reason.off_seam),
  )

  bursts = later_root_and_cap() + [weld(0, 30), other, weld(70, 100, 60)]
  expect tacked(bursts).reasons() == [reason, :tack, :tack]
}

test "a burst that names two seams is no tack, and doesn't end the tacking" {
  to = each(30, 100)
  bursts = [weld(0, to), weld(0, to, seam: 8), weld(70, 100, 60), weld(0, 100, 120)]
  allowed = Map.of([u32(7), 8], number => (number, SeamLimits { length: 1000, bands: [] }))
  settings = Settings { restart_overlap: 200, stretch_length: 500, longest_tack: 400 }
  expect inspect(bursts, allowed, settings).seams.map(seam => seam.reasons())
    == [[:two_seams, :tack], [:two_seams]]
}

test "a tack is weld to remove from pass 1, and is removed if later repairs took all of it" {
  (repairs, reason, idle) = each<(List<Repair>, Reason, Int)>(
    ([gouge(10, 40, 1, 100)], :removed, 0),
    ([gouge(10, 20, 1, 100), gouge(20, 40, 1, 110)], :removed, 0),
    ([gouge(10, 40, 1, 100), gouge(10, 40, 1, 110)], :removed, 1),
    ([gouge(10, 40, 1, 900)], :removed, 0),
    ([gouge(11, 40, 1, 100)], :tack, 0),
    ([gouge(10, 40, 2, 100)], :tack, 1),
    ([gouge(10, 40, 1, 0)], :tack, 1),
  )

  seam = tacked(later_root_and_cap() + [weld(10, 40)], repairs)
  expect seam.reasons() == [reason]
  expect seam.idle_repairs.size == idle
}

test "a longer burst ends the tacking, even if it's then removed" {
  seam = tacked([weld(0, 100), weld(10, 40, 200), weld(35, 100, 300)], [gouge(0, 100, 1, 100)])
  expect seam.reasons() == [:removed]
  expect seam.passes[0].bursts.size == 2
}

// Bursts are struck within seconds of each other, so that many burn at once or are tied.
data Strike { from: Place, length: CutLength, second: Second }
type Second = Int where 0 <= it <= 20

test "the passes are those of the other bursts, as if the tacks had never been recorded" (
  strikes: List<Strike>,
  cuts: List<(Strike, PassNumber)>,
) {
  var found = List<Burst>(), others = List<Burst>()
  longer = strikes.filter(strike => strike.length > 40)
  for at, strike in strikes {
    burst = weld(strike.from, strike.from + strike.length, strike.second, machine: u16(at))
    is_early = not longer.is_empty() and longer.all(other => strike.second < other.second)
    if is_early { found.push(burst) } else { others.push(burst) }
  }

  repairs = cuts
    .map(((cut, pass)) => gouge(cut.from, cut.from + cut.length, pass, cut.second))
    .sorted_by(repair => repair.time)

  (seam, plain) = (tacked(found + others, repairs), seam_of(others, repairs))
  expect seam.passes == plain.passes
  expect seam.unassigned.filter(entry => not found.has(entry.burst)) == plain.unassigned
  for tack in found {
    expect seam.unassigned.any(entry => entry.burst == tack and entry.reason is :tack | :removed)
  }
}
