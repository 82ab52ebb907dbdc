import ./burst { Head }
import ./fixtures { weld }
import ./inspection { Settings }
import ./limits { SeamLimits }
import ./span { Span }

test "bursts that take turns stay in order" {
  bursts = [weld(0, 300, 0), weld(300, 150, 100, machine: 2), weld(160, 0, 200)]
  expect bottom_up(bursts) == bursts
}

test "a leader who restarts stays beneath the follower" {
  leader = [weld(0, 200, 0), weld(195, 400, 45), weld(395, 600, 90)]
  follower = weld(0, 600, 30, machine: 2)
  expect bottom_up([leader[0], follower, leader[1], leader[2]])
    == [leader[0], leader[1], leader[2], follower]
}

test "a follower who restarts stays on top of the leader" {
  bursts = [weld(0, 600, 0), weld(0, 200, 30, machine: 2), weld(195, 600, 75, machine: 2)]
  expect bottom_up(bursts) == bursts
}

test "three welders in a line come out as root, fill and cap" {
  root = [weld(0, 300, 0), weld(295, 600, 62)]
  fill = [weld(0, 300, 20, machine: 2), weld(295, 600, 82, machine: 2)]
  cap = weld(0, 600, 40, machine: 3)
  expect bottom_up([root[0], fill[0], cap, root[1], fill[1]])
    == [root[0], root[1], fill[0], fill[1], cap]
}

test "a follower's short burst across the leader's restart is on top of both sides" {
  leader = [weld(0, 150, 0), weld(150, 300, 31)]
  follower = weld(135, 165, 30, machine: 2)
  expect bottom_up([leader[0], follower, leader[1]]) == [leader[0], leader[1], follower]
}

test "a follower whose samples were lost stays on top of the leader" {
  leader = [weld(0, 200, 0), weld(195, 600, 45)]
  follower = Burst(weld(0, 600, 30, machine: 2).head, [])
  expect bottom_up([leader[0], follower, leader[1]]) == [leader[0], leader[1], follower]
}

test "a leader whose samples are missing stays beneath the follower" {
  bursts = [weld(0, 100, 0, missing: List.filled_by(50, i => 40 + i)), weld(0, 100, 5, machine: 2)]
  expect bottom_up(bursts) == bursts
}

test "of two welders who cross, the first to pass the middle is underneath" {
  first = weld(0, 300, 0)
  (later, sooner) = (weld(200, 0, 1, machine: 2), weld(200, 100, 1, machine: 2))
  expect bottom_up([first, later]) == [first, later]
  expect bottom_up([first, sooner]) == [sooner, first]
}

const seam_mm = 200

// One burst of a welder's pass. It goes `back` over the last one, and carries the weld on by
// `advance`, in millimetres. `wait_ms` is how much later it starts than it could have.
data Leg { advance: Advance, back: Back, ms_per_mm: Pace, wait_ms: Wait, loss: Loss? = none }
type Advance = Int where 21 <= it <= 80
type Back = Int where 0 <= it <= 20
type Pace = u16 where 100 <= it <= 400
type Wait = Int where 10 <= it <= 20_000

// The samples that a burst's recording lacks: those in a range, or all of them, lost to damage.
type Loss = missing(Place, Place) | damaged
type Place = Int where 0 <= it <= 120

const usual_leg = Leg { advance: 80, back: 5, ms_per_mm: 200, wait_ms: 500 }

type Welders = List<List<Leg>> where it.size <= 4

// How many times longer everything takes. At the most, a burst lasts well over an hour.
type Slowness = u16 where 1 <= it <= 160

fn burst_of(
  leg: Leg,
  from: Int,
  to: Int,
  machine: u16,
  start_ms: Int,
  slowness: Slowness,
) -> Burst {
  missing = if leg.loss is some(:missing(a, b)) {
    List.filled_by((a - b).abs(), i => min(a, b) + i)
  } else {
    []
  }

  steady = weld(from, to, machine: machine, missing: missing)
  started = steady.head.started + Duration.from_ms(start_ms * slowness)
  head = Head {
    ..steady.head,
    number: u32(start_ms),
    started,
    interval_ms: leg.ms_per_mm * slowness,
  }

  Burst(head, if leg.loss is some(:damaged) { [] } else { steady.samples.value })
}

// Each welder lays a pass, as close behind the one before as the legs say, and never overtakes.
fn passes_by(welders: Welders, is_reversed: Bool, slowness: Slowness) -> List<List<Burst>> {
  var laid = List<List<Burst>>(), last_visit_ms = List.filled(seam_mm + 1, 0)
  for machine, legs in welders {
    var pass = List<Burst>(), reached = 0, free_ms = 0
    while reached < seam_mm {
      leg = legs.get(pass.size) else usual_leg
      from = max(reached - leg.back, 0)
      var start_ms = free_ms
      reached = if reached + leg.advance >= seam_mm - 20 { seam_mm } else { reached + leg.advance }
      for mm in from..=reached {
        start_ms = max(start_ms, last_visit_ms[mm] - (mm - from) * leg.ms_per_mm)
      }

      start_ms += leg.wait_ms
      for mm in from..=reached { last_visit_ms[mm] = start_ms + (mm - from) * leg.ms_per_mm }
      free_ms = last_visit_ms[reached]
      ends = if is_reversed { (seam_mm - from, seam_mm - reached) } else { (from, reached) }
      pass.push(burst_of(leg, ends.0, ends.1, u16(machine), start_ms, slowness))
    }

    laid.push(pass)
  }

  laid
}

// The machine and the span of each burst, which keeps a failure short enough to read.
fn outline(pass: [Burst]) -> List<(u16, Span)> {
  pass.map(burst => (burst.head.machine, burst.span))
}

test "welders who follow one another each get their own pass" (
  welders: Welders,
  is_reversed: Bool,
  slowness: Slowness,
) {
  laid = passes_by(welders, is_reversed, slowness)
  limits = Map.of_pairs([(u32(7), SeamLimits { length: seam_mm * 10, bands: [] })])
  settings = Settings { restart_overlap: 200, stretch_length: 500 }
  seam = inspection.inspect(laid.flat_map(pass => pass), limits, settings).seams[0]
  expect seam.passes.map(pass => outline(pass.bursts)) == laid.map(pass => outline(pass))
}
