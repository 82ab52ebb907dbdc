// Finds the pass that a short burst joins, once the long ones have been stacked.
import ./burst { Burst }
import ./coverage { Coverage }
import ./layer_rules { Placed }
import ./remaining_weld
import ./repair { Repair }
import ./span { Distance, Span }

// How a long burst lies at the place of a short one.
type Contact = apart | stops_near | runs_across

// A short burst goes by what was left when it was struck, and the refill of a later repair can't
// move it. This is asked of every pair of them, and nearly all are far apart.
inline fn contact(long: Placed, short: Burst, reach: Distance, repairs: [Repair]) -> Contact {
  claim (result == :stops_near) == layer_rules.is_at_end_of(short, long, reach, repairs)
  claim (result == :runs_across) == layer_rules.runs_across(long, short, reach, repairs)

  around = short.span.widened(reach)
  if not long.burst.span.touches(around) { return :apart }
  if long.refills.any(repair => repair.comes_after(short)) { return :apart }
  cuts = repairs.filter(repair => repair.comes_between(long.burst, long.layer, short))
  if remaining_weld.has_end_in(around, long.burst, cuts) { return :stops_near }
  if cuts.any(cut => cut.touches(short.span)) { return :apart }
  if long.burst.span.contains(short.span) { :runs_across } else { :apart }
}

// The weld that `long` had laid at the place of `short`, and still had there, when that was struck.
fn weld_left_for(short: Burst, long: Placed, repairs: [Repair]) -> List<Span> {
  claim every spot in short.span.low..short.span.high {
    (any span in result { span.covers(spot) })
      == layer_rules.had_left_spot(long, spot, short, repairs)
  }

  claim if short.span.length() == 0 {
    (any span in result { span.touches(short.span) })
      == layer_rules.had_left_point(long, short, repairs)
  }

  visited = long.burst.span_by(short.head.started) else return []
  cuts = repairs.filter(repair => repair.comes_between(long.burst, long.layer, short))
  remaining_weld.cut_out(long.burst, cuts)
    .filter(piece => piece.keeps_some_of(short.span) and piece.span.touches(visited))
    .map(piece => piece.span.clamped_to(visited))
}

// Takes the bursts of `layer` that touch the short one.
fn covers_all_of(short: Burst, layer: Size, near: [Placed], repairs: [Repair]) -> Bool {
  proved require every long in near { long.layer == layer }
  claim result == layer_rules.lies_wholly_on(short, layer, near, repairs)

  welded = Coverage.of(near.flat_map(long => weld_left_for(short, long, repairs)))
  welded.contains(short.span)
}

proof fn only_near_bursts_cover(
  short: Burst,
  layer: Size,
  near: [Placed],
  long_bursts: [Placed],
  repairs: [Repair],
) {
  require every long in near { long_bursts.has(long) }
  require every long in long_bursts {
    if long.layer == layer and long.burst.span.touches(short.span) { near.has(long) }
  }

  claim layer_rules.lies_wholly_on(short, layer, long_bursts, repairs)
    == layer_rules.lies_wholly_on(short, layer, near, repairs)
}

// The highest layer that covered all of a short burst when it was struck, or else the root.
fn layer_under_short(short: Burst, long_bursts: [Placed], repairs: [Repair]) -> Size {
  claim result == 0 or layer_rules.lies_wholly_on(short, result, long_bursts, repairs)
  claim every layer: Size {
    if layer_rules.lies_wholly_on(short, layer, long_bursts, repairs) { layer <= result }
  }

  by_layer =
    long_bursts.filter(long => long.burst.span.touches(short.span)).group_by(long => long.layer)
  prove every layer: Size {
    layer_rules.lies_wholly_on(short, layer, long_bursts, repairs)
      == layer_rules.lies_wholly_on(short, layer, by_layer.get(layer) else [], repairs)
  } by {
    only_near_bursts_cover(short, layer, by_layer.get(layer) else [], long_bursts, repairs)
  }

  var highest: Size = 0
  for layer, near in by_layer {
    invariant every done: Size {
      if layer_rules.lies_wholly_on(short, done, long_bursts, repairs) {
        done <= highest or _rest.has(done)
      }
    }

    if layer > highest and covers_all_of(short, layer, near, repairs) { highest = layer }
  }

  highest
}

// The lowest and the highest layer that a short burst can be in. It's on top of the weld that it
// lies wholly on, and of the bursts that had run across its place by then, and it's beneath those
// that did so later.
fn layers_open_to(
  short: Burst,
  long_bursts: [Placed],
  restart_overlap: Distance,
  repairs: [Repair],
) -> (Size, Size) {
  claim every layer: Size {
    (result.0 <= layer <= result.1)
      == layer_rules.fits_in(short, layer, long_bursts, restart_overlap, repairs)
  }

  var lowest = layer_under_short(short, long_bursts, repairs), highest = Size.largest()
  for other in long_bursts {
    if contact(other, short, restart_overlap, repairs) != :runs_across { continue }
    if other.burst.passed_before(short) {
      lowest = max(lowest, other.layer)
    } else {
      highest = min(highest, other.layer)
    }
  }

  (lowest, highest)
}

// A machine's bursts that are no further apart than this are taken for one spell of work.
const longest_rest = 5m

// A short burst is a stutter at the start or the end of a longer one. Of those that have an end
// within reach, in a layer that's open to it, it belongs with the nearest in time. But those of its
// own spell of work come first, since a welder who follows this one has to stop and start here too.
pub fn layer_for_short(
  short: Burst,
  long_bursts: [Placed],
  restart_overlap: Distance,
  repairs: [Repair],
) -> Size? {
  claim if result is some(layer) {
    layer_rules.is_stutter_of(short, long_bursts, layer, restart_overlap, repairs)
  }

  claim if result is none {
    every other in long_bursts {
      not layer_rules.could_join(short, other, long_bursts, restart_overlap, repairs)
    }
  }

  (lowest, highest) = layers_open_to(short, long_bursts, restart_overlap, repairs)
  neighbours = long_bursts.filter(other => {
    lowest <= other.layer <= highest
      and contact(other, short, restart_overlap, repairs) == :stops_near
  })

  nearest = neighbours.min_by(other => {
    pause = short.time_apart(other.burst)
    (other.burst.head.machine != short.head.machine or pause > longest_rest, pause)
  })

  nearest?.layer
}
