// Assembles one seam's bursts into layered passes.
import ./burst { Burst }
import ./coverage { Coverage }
import ./layer_rules { Placed }
import ./pass { Pass }
import ./remnant
import ./repair { Repair }
import ./span { Distance, Span }
import ./unassigned { Unassigned }

// The first pass is the root. `placed` has the passes' bursts in the order that they were laid, and
// `laid` has those of them that make layers.
pub data Assembly {
  passes: List<Pass> = [],
  unassigned: List<Unassigned> = [],
  placed: List<Placed> = [],
  laid: List<Placed> = [],
}

spec fn Assembly.is_layered(self, overlap: Distance, repairs: [Repair]) -> Bool {
  layer_rules.is_layered(@laid, overlap, repairs)
    and layer_rules.are_passes_of(@passes.map(pass => pass.bursts), @laid, overlap, repairs)
}

// Whether the bursts, taken in this order, each have the pass that the rule for layers gives them.
spec fn Assembly.is_made_from(self, bursts: [Burst], overlap: Distance, repairs: [Repair]) -> Bool {
  @is_layered(overlap, repairs)
    and layer_rules.lists_passes(@placed, @passes.map(pass => pass.bursts))
    and layer_rules.keeps_order(@placed, @laid, bursts, overlap, repairs)
}

spec fn without(bursts: [Burst], left_out: [Burst]) -> [Burst] {
  bursts.filter(burst => not left_out.has(burst))
}

// Whether the rule for layers puts `burst` too low, with all, some or none of `others` left out.
spec fn would_be_too_low(
  burst: Burst,
  bursts: [Burst],
  others: [Burst],
  overlap: Distance,
  repairs: [Repair],
) -> Bool {
  opaque

  any left_out: List<Burst> {
    (every other in left_out { others.has(other) }) and any trial: Assembly {
      trial.is_made_from(without(bursts, left_out), overlap, repairs)
        and layer_rules.has_too_low(trial.placed, burst, overlap, repairs)
    }
  }
}

// Whether each burst has the very pass that the rule gives it, unless it's a stray or would be too
// low. A tack isn't one of these bursts.
pub spec fn Assembly.is_true_to(
  self,
  bursts: [Burst],
  overlap: Distance,
  repairs: [Repair],
) -> Bool {
  too_low = @unassigned.filter(entry => entry.reason == :too_low).map(entry => entry.burst)
  @is_made_from(without(bursts, too_low), overlap, repairs) and every entry in @unassigned {
    match entry.reason {
      :stray => layer_rules.is_stray(entry.burst, @laid, overlap, repairs)
      :too_low => would_be_too_low(entry.burst, bursts, too_low, overlap, repairs)
      :tack => not bursts.has(entry.burst)
      else => false
    }
  }
}

pub spec fn Assembly.times_listed(self, burst: Burst) -> Int {
  @passes.sum(pass => pass.bursts.count_of(burst))
    + @unassigned.count(entry => entry.burst == burst)
}

// Whether each pass after the root has a burst that overlaps the pass below by more than `overlap`.
spec fn Assembly.is_stacked(self, overlap: Distance) -> Bool {
  every layer in 1..@passes.size {
    any burst in @passes[layer].bursts { @passes[layer - 1].lies_under(burst.span, overlap) }
  }
}

// Whether each burst carries the weld on at one end or the other, going back over no more than
// `overlap` of it.
spec fn are_restarts(bursts: [Burst], overlap: Distance) -> Bool {
  every at, next in bursts {
    (every earlier in bursts[..at] { earlier.span.high - next.span.low <= overlap })
      or (every earlier in bursts[..at] { next.span.high - earlier.span.low <= overlap })
  }
}

// A burst this short overlaps everything by no more than a restart would, so where it lies can't
// show which layer it's in.
fn is_short(burst: Burst, restart_overlap: Distance) -> Bool {
  burst.span.length() <= restart_overlap
}

// The layer just above the highest pass that lies under `burst`.
fn Assembly.layer_for(self, burst: Burst, restart_overlap: Distance, repairs: [Repair]) -> Size {
  proved require layer_rules.lists_passes(@laid, @passes.map(pass => pass.bursts))
  claim result <= @passes.size
  claim result == 0 or @passes[result - 1].lies_under(burst.span, restart_overlap)
  claim layer_rules.is_on_top(Placed { burst, layer: result }, @laid, restart_overlap, repairs)

  for layer, pass in reverse @passes {
    if pass.still_lies_under(burst, layer, @laid, layer, restart_overlap, repairs) {
      return layer + 1
    }
  }

  0
}

// The repairs that a long burst refills, if it goes in `layer`.
fn refilled_by(burst: Burst, layer: Size, laid: [Placed], repairs: [Repair]) -> List<Repair> {
  claim result == repairs.filter(repair => layer_rules.is_refill(burst, layer, laid, repair))

  repairs.filter(repair => refills(burst, layer, laid, repair))
}

fn refills(burst: Burst, layer: Size, laid: [Placed], repair: Repair) -> Bool {
  claim result == layer_rules.is_refill(burst, layer, laid, repair)

  if not repair.overlaps(burst.span) or repair.comes_after(burst) { return false }
  var cut = Set<Size>(), welded_again = Set<Size>()
  for at, entry in laid {
    invariant every below: Size {
      cut.has(below)
        == any done in laid[..at] { done.layer == below and layer_rules.was_cut(done, repair) }
    }

    invariant every below: Size {
      welded_again.has(below) == layer_rules.is_welded_again(below, laid[..at], repair)
    }

    if not repair.overlaps(entry.burst.span) { continue }
    if repair.applies_to(entry.burst, entry.layer) { cut.add(entry.layer) }
    if not repair.comes_after(entry.burst) { welded_again.add(entry.layer) }
  }

  // A torch that was already burning keeps its own false start, unless it does go in the hole.
  if burst.head.started < repair.time { return cut.any(below => below >= layer) }
  cut.is_empty() or cut.any(below => below >= layer or not welded_again.has(below))
}

// How a long burst lies at the place of a short one.
type Contact = apart | stops_near | runs_across

// A short burst goes by what was left when it was struck, and the refill of a later repair can't
// move it. This is asked of every pair of them, and nearly all are far apart.
inline fn contact(long: Placed, short: Burst, reach: Distance, repairs: [Repair]) -> Contact {
  claim (result == :stops_near) == layer_rules.is_at_end_of(short, long, reach, repairs)
  claim (result == :runs_across) == layer_rules.runs_across(long, short, reach, repairs)

  around = short.span.widened(reach)
  if not long.burst.span.touches(around) { return :apart }
  if long.refills.any(repair => repair.comes_after(short)) { return :apart }
  cuts = repairs.filter(repair => repair.comes_between(long.burst, long.layer, short))
  if remnant.has_end_in(around, long.burst, cuts) { return :stops_near }
  if cuts.any(cut => cut.touches(short.span)) { return :apart }
  if long.burst.span.contains(short.span) { :runs_across } else { :apart }
}

// The weld that `long` had laid at the place of `short`, and still had there, when that was struck.
fn weld_left_for(short: Burst, long: Placed, repairs: [Repair]) -> List<Span> {
  claim every spot in short.span.low..short.span.high {
    (any span in result { span.covers(spot) })
      == layer_rules.had_left_spot(long, spot, short, repairs)
  }

  claim if short.span.length() == 0 {
    (any span in result { span.touches(short.span) })
      == layer_rules.had_left_point(long, short, repairs)
  }

  visited = long.burst.span_by(short.head.started) else return []
  cuts = repairs.filter(repair => repair.comes_between(long.burst, long.layer, short))
  remnant.cut_out(long.burst, cuts)
    .filter(piece => piece.keeps_some_of(short.span) and piece.span.touches(visited))
    .map(piece => piece.span.clamped_to(visited))
}

// Takes the bursts of `layer` that touch the short one.
fn covers_all_of(short: Burst, layer: Size, near: [Placed], repairs: [Repair]) -> Bool {
  proved require every long in near { long.layer == layer }
  claim result == layer_rules.lies_wholly_on(short, layer, near, repairs)

  welded = Coverage.of(near.flat_map(long => weld_left_for(short, long, repairs)))
  welded.contains(short.span)
}

proof fn only_near_bursts_cover(
  short: Burst,
  layer: Size,
  near: [Placed],
  placed: [Placed],
  repairs: [Repair],
) {
  require every long in near { placed.has(long) }
  require every long in placed {
    if long.layer == layer and long.burst.span.touches(short.span) { near.has(long) }
  }

  claim layer_rules.lies_wholly_on(short, layer, placed, repairs)
    == layer_rules.lies_wholly_on(short, layer, near, repairs)
}

// The highest layer that covered all of a short burst when it was struck, or else the root.
fn layer_under_short(short: Burst, placed: [Placed], repairs: [Repair]) -> Size {
  claim result == 0 or layer_rules.lies_wholly_on(short, result, placed, repairs)
  claim every layer: Size {
    if layer_rules.lies_wholly_on(short, layer, placed, repairs) { layer <= result }
  }

  by_layer = placed.filter(long => long.burst.span.touches(short.span)).group_by(long => long.layer)
  prove every layer: Size {
    layer_rules.lies_wholly_on(short, layer, placed, repairs)
      == layer_rules.lies_wholly_on(short, layer, by_layer.get(layer) else [], repairs)
  } by {
    only_near_bursts_cover(short, layer, by_layer.get(layer) else [], placed, repairs)
  }

  var highest: Size = 0
  for layer, near in by_layer {
    invariant every done: Size {
      if layer_rules.lies_wholly_on(short, done, placed, repairs) {
        done <= highest or _rest.has(done)
      }
    }

    if layer > highest and covers_all_of(short, layer, near, repairs) { highest = layer }
  }

  highest
}

// The lowest and the highest layer that a short burst can be in. It's on top of the weld that it
// lies wholly on, and of the bursts that had run across its place by then, and it's beneath those
// that did so later.
fn layers_open_to(
  short: Burst,
  placed: [Placed],
  restart_overlap: Distance,
  repairs: [Repair],
) -> (Size, Size) {
  claim every layer: Size {
    (result.0 <= layer <= result.1)
      == layer_rules.fits_in(short, layer, placed, restart_overlap, repairs)
  }

  var lowest = layer_under_short(short, placed, repairs), highest = Size.largest()
  for other in placed {
    if contact(other, short, restart_overlap, repairs) != :runs_across { continue }
    if other.burst.passed_before(short) {
      lowest = max(lowest, other.layer)
    } else {
      highest = min(highest, other.layer)
    }
  }

  (lowest, highest)
}

// A machine's bursts that are no further apart than this are taken for one spell of work.
const longest_rest = 5m

// A short burst is a stutter at the start or the end of a longer one. Of those that have an end
// within reach, in a layer that's open to it, it belongs with the nearest in time. But those of its
// own spell of work come first, since a welder who follows this one has to stop and start here too.
fn layer_for_short(
  short: Burst,
  placed: [Placed],
  restart_overlap: Distance,
  repairs: [Repair],
) -> Size? {
  claim if result is some(layer) {
    layer_rules.is_stutter_of(short, placed, layer, restart_overlap, repairs)
  }

  claim if result is none {
    every other in placed {
      not layer_rules.could_join(short, other, placed, restart_overlap, repairs)
    }
  }

  (lowest, highest) = layers_open_to(short, placed, restart_overlap, repairs)
  neighbours = placed.filter(other => {
    lowest <= other.layer <= highest
      and contact(other, short, restart_overlap, repairs) == :stops_near
  })

  nearest = neighbours.min_by(other => {
    pause = short.time_apart(other.burst)
    (other.burst.head.machine != short.head.machine or pause > longest_rest, pause)
  })

  nearest?.layer
}

fn Assembly.place(edit self, burst: Burst, layer: Size) {
  claim every other: Burst {
    @times_listed(other) == (old self).times_listed(other) + if other == burst { 1 } else { 0 }
  }

  // Weld that's added takes nothing from under the passes above it.
  claim every i in 0..(old @passes).size {
    every span: Span {
      every overlap: Distance {
        if (old @passes)[i].lies_under(span, overlap) { @passes[i].lies_under(span, overlap) }
      }
    }
  }

  if layer == @passes.size { @passes.push(Pass()) }
  @passes[layer].add(burst)
}

pub fn Assembly.list_tacks(edit self, tacks: [Burst]) {
  claim every burst: Burst {
    @times_listed(burst) == (old self).times_listed(burst) + tacks.count_of(burst)
  }

  claim every burst in tacks { @unassigned.has(Unassigned { burst, reason: :tack }) }
  claim every entry in @unassigned {
    (old @unassigned).has(entry) or (entry.reason == :tack and tacks.has(entry.burst))
  }

  claim @unassigned.filter(entry => entry.reason == :too_low)
    == (old @unassigned).filter(entry => entry.reason == :too_low)

  @unassigned += tacks.map(burst => Unassigned { burst, reason: :tack })
}

// Stacks up the bursts that are long enough to make layers, and leaves out the rest.
fn stack(bursts: [Burst], restart_overlap: Distance, repairs: [Repair]) -> Assembly {
  claim result.laid.map(entry => entry.burst)
    == bursts.filter(burst => layer_rules.is_long(burst, restart_overlap))
  claim result.is_layered(restart_overlap, repairs) and result.unassigned.is_empty()
  claim result.is_stacked(restart_overlap)
  claim if are_restarts(bursts, restart_overlap) { result.passes.size <= 1 }
  claim every burst: Burst {
    result.times_listed(burst)
      == if is_short(burst, restart_overlap) { 0 } else { bursts.count_of(burst) }
  }

  var assembly = Assembly {}
  for at, burst in bursts {
    // Each burst so far is where the rule puts it. The next two tie `laid` to the passes.
    invariant layer_rules.is_layered(assembly.laid, restart_overlap, repairs)
    invariant every entry in assembly.laid {
      entry.layer < assembly.passes.size and assembly.passes[entry.layer].bursts.has(entry.burst)
    }

    invariant every layer, pass in assembly.passes {
      every done in pass.bursts {
        any entry in assembly.laid { entry.layer == layer and entry.burst == done }
      }
    }

    invariant assembly.is_stacked(restart_overlap)
    invariant if are_restarts(bursts, restart_overlap) { assembly.passes.size <= 1 }
    invariant every pass in assembly.passes {
      every laid in pass.bursts { bursts[..at].has(laid) }
    }

    invariant every other: Burst {
      assembly.times_listed(other)
        == if is_short(other, restart_overlap) { 0 } else { bursts[..at].count_of(other) }
    }

    if is_short(burst, restart_overlap) { continue }
    layer = assembly.layer_for(burst, restart_overlap, repairs)
    refilled = refilled_by(burst, layer, assembly.laid, repairs)
    next = Placed { burst, layer, refills: refilled }
    proof layer_rules.stays_layered(assembly.laid, next, restart_overlap, repairs)
    assembly.place(burst, layer)
    assembly.laid.push(next)
  }

  assembly
}

// Stacks up the long bursts, and then has the short ones join them.
fn arrange(bursts: [Burst], restart_overlap: Distance, repairs: [Repair]) -> Assembly {
  claim every burst: Burst { result.times_listed(burst) == bursts.count_of(burst) }
  claim result.is_stacked(restart_overlap)
  claim if are_restarts(bursts, restart_overlap) { result.passes.size <= 1 }
  claim result.is_made_from(bursts, restart_overlap, repairs)
  claim every entry in result.unassigned {
    entry.reason == :stray
      and layer_rules.is_stray(entry.burst, result.laid, restart_overlap, repairs)
  }

  var assembly = stack(bursts, restart_overlap, repairs), next_long = 0
  spec laid = assembly.laid
  for at, burst in bursts {
    invariant assembly.laid == laid
    invariant next_long == bursts[..at].count(done => layer_rules.is_long(done, restart_overlap))
    invariant assembly.placed.map(entry => entry.burst)
      == bursts[..at].filter(done => not layer_rules.is_stray(done, laid, restart_overlap, repairs))
    invariant layer_rules.lists_passes(
      assembly.placed + laid[next_long..],
      assembly.passes.map(pass => pass.bursts),
    )
    invariant layer_rules.are_passes_of(
      assembly.passes.map(pass => pass.bursts),
      laid,
      restart_overlap,
      repairs,
    )
    invariant every entry in assembly.unassigned {
      entry.reason == :stray and layer_rules.is_stray(entry.burst, laid, restart_overlap, repairs)
    }

    invariant assembly.is_stacked(restart_overlap)
    invariant if are_restarts(bursts, restart_overlap) { assembly.passes.size <= 1 }
    invariant every other: Burst {
      assembly.times_listed(other)
        == if is_short(other, restart_overlap) {
          bursts[..at].count_of(other)
        } else {
          bursts.count_of(other)
        }
    }

    // These steps make the proof of what `placed` holds steadier.
    spec before = assembly.placed.map(entry => entry.burst)
    spec is_stray = layer_rules.is_stray(burst, laid, restart_overlap, repairs)
    prove bursts[..at + 1].filter(
      done => not layer_rules.is_stray(done, laid, restart_overlap, repairs)
    ) == if is_stray { before } else { before + [burst] }

    if not is_short(burst, restart_overlap) {
      prove laid[next_long].burst == burst
      assembly.placed.push(assembly.laid[next_long])
      next_long += 1
    } else if layer_for_short(burst, assembly.laid, restart_overlap, repairs) is some(layer) {
      assembly.place(burst, layer)
      assembly.placed.push(Placed { burst, layer })
    } else {
      assembly.unassigned.push(Unassigned { burst, reason: :stray })
    }
  }

  assembly
}

// `welded` has the passes that the `earlier` bursts make.
fn lies_on_higher(
  entry: Placed,
  welded: [Pass],
  earlier: [Placed],
  restart_overlap: Distance,
  repairs: [Repair],
) -> Bool {
  proved require layer_rules.lists_passes(earlier, welded.map(pass => pass.bursts))
  claim result == layer_rules.is_too_low(entry, earlier, restart_overlap, repairs)

  (burst, own) = (entry.burst, entry.layer)
  for layer in own + 1..welded.size {
    if welded[layer].still_lies_under(burst, own, earlier, layer, restart_overlap, repairs) {
      return true
    }
  }

  false
}

// Bursts that lie on a pass above their own, now that the short ones count. Weld that's laid near
// one of them is unsettled, since it may change passes once that one has gone, and so isn't judged.
fn find_too_low(placed: [Placed], restart_overlap: Distance, repairs: [Repair]) -> List<Burst> {
  claim every burst in result {
    layer_rules.has_too_low(placed, burst, restart_overlap, repairs)
  }

  claim if result.is_empty() {
    layer_rules.has_none_too_low(placed, restart_overlap, repairs)
  }

  var found = List<Burst>(), welded = List<Pass>(), unsettled = Coverage()
  for at, entry in placed {
    invariant layer_rules.lists_passes(placed[..at], welded.map(pass => pass.bursts))
    invariant every burst in found {
      layer_rules.has_too_low(placed, burst, restart_overlap, repairs)
    }

    invariant if found.is_empty() {
      unsettled.runs.is_empty() and every i in 0..at {
        not layer_rules.is_too_low(placed[i], placed[..i], restart_overlap, repairs)
      }
    }

    span = entry.burst.span

    // A short burst under this one may have joined a burst that ends this far away.
    if unsettled.touches(span.widened(2 * restart_overlap)) {
      unsettled.add(span)
    } else if lies_on_higher(entry, welded, placed[..at], restart_overlap, repairs) {
      found.push(entry.burst)
      unsettled.add(span)
    }

    welded.grow_to(entry.layer + 1, Pass())
    welded[entry.layer].add(entry.burst)
  }

  found
}

// A burst that was found too low, in this trial or an earlier one, has a true reason from then on.
proof fn stays_too_low(
  burst: Burst,
  bursts: [Burst],
  before: List<Burst>,
  after: [Burst],
  trial: Assembly,
  overlap: Distance,
  repairs: [Repair],
) {
  require every other in before { after.has(other) }
  require trial.is_made_from(without(bursts, before), overlap, repairs)
  require would_be_too_low(burst, bursts, before, overlap, repairs)
    or layer_rules.has_too_low(trial.placed, burst, overlap, repairs)
  claim would_be_too_low(burst, bursts, after, overlap, repairs)
}

// Once they're listed after the strays, the bursts that are too low can be told from them.
proof fn listing_loses_none(strays: [Unassigned], too_low: [Burst]) {
  require every entry in strays { entry.reason == :stray }

  spec listed = too_low.map(burst => Unassigned { burst, reason: :too_low })
  claim (strays + listed).filter(entry => entry.reason == :too_low).map(entry => entry.burst)
    == too_low
  claim every burst: Burst {
    listed.count(entry => entry.burst == burst) == too_low.count_of(burst)
  }
}

// Takes the bursts in the order that they were laid. One that's too low can have no part in where
// the others go, so they're arranged again without it. Removed weld has no part in where later ones
// go, but the passes still hold it.
pub fn assemble(bursts: [Burst], restart_overlap: Distance, repairs: [Repair] = []) -> Assembly {
  // Every burst belongs to exactly one pass or is listed as unassigned.
  claim every burst: Burst { result.times_listed(burst) == bursts.count_of(burst) }

  // A short overlap at a restart never counts as a new layer.
  claim result.is_stacked(restart_overlap)
  claim if are_restarts(bursts, restart_overlap) { result.passes.size <= 1 }

  // A burst that lies on a higher pass never fills a gap beneath it.
  claim layer_rules.has_none_too_low(result.placed, restart_overlap, repairs)
  claim result.is_true_to(bursts, restart_overlap, repairs)

  var too_low = List<Burst>()
  loop {
    invariant every burst in too_low {
      too_low.count_of(burst) == bursts.count_of(burst)
        and would_be_too_low(burst, bursts, too_low, restart_overlap, repairs)
    }

    rest = bursts.filter(burst => not too_low.has(burst))
    var assembly = arrange(rest, restart_overlap, repairs)
    found = find_too_low(assembly.placed, restart_overlap, repairs)
    if found.is_empty() {
      proof listing_loses_none(assembly.unassigned, too_low)
      assembly.unassigned += too_low.map(burst => Unassigned { burst, reason: :too_low })
      return assembly
    }

    spec before = too_low
    too_low += rest.filter(burst => found.has(burst))
    prove every burst in too_low {
      would_be_too_low(burst, bursts, too_low, restart_overlap, repairs)
    } by {
      stays_too_low(burst, bursts, before, too_low, assembly, restart_overlap, repairs)
    }
  }
}
