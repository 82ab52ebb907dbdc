// The rule for layers, as the claims state it. It speaks only of bursts and the spots that they
// cover, so that it shares no mistake with the code that places them.
import ./burst { Burst }
import ./remaining_weld
import ./repair { Repair, is_later, takes_from }

// A burst and its pass. The root is layer 0. Only a long burst lists the repairs that it refills.
pub data Placed { burst: Burst, layer: Size, refills: List<Repair> = [] }

pub spec fn is_long(burst: Burst, overlap: Int) -> Bool {
  burst.span.high - burst.span.low > overlap
}

// Whether a burst of `layer` was recorded at `spot`, though it may since have been removed.
pub spec fn was_welded(earlier: [Placed], layer: Int, spot: Int) -> Bool {
  any entry in earlier { entry.layer == layer and entry.burst.span.covers(spot) }
}

// Whether `repair` took from `first`, in `layer`, and `second` is a later burst.
pub spec fn is_between(repair: Repair, first: Burst, layer: Int, second: Burst) -> Bool {
  takes_from(repair, first, layer) and is_later(second, repair)
}

// Two bursts don't meet where one was removed before the other came. That's usually `lower`, but a
// slow `upper` may still have been burning there, and have crossed the weld that refills it.
spec fn meet_at(spot: Int, lower: Placed, upper: Burst, own: Int, repairs: [Repair]) -> Bool {
  every repair in repairs {
    if repair.covers(spot) {
      not is_between(repair, lower.burst, lower.layer, upper)
        and not is_between(repair, upper, own, lower.burst)
    }
  }
}

// Whether `burst`, if it's in the layer `own`, finds weld of `layer` at `spot`.
pub spec fn finds_weld(
  burst: Burst,
  own: Int,
  earlier: [Placed],
  layer: Int,
  spot: Int,
  repairs: [Repair],
) -> Bool {
  any entry in earlier {
    entry.layer == layer
      and entry.burst.span.covers(spot)
      and meet_at(spot, entry, burst, own, repairs)
  }
}

pub spec fn finds_weld_along(
  burst: Burst,
  own: Int,
  earlier: [Placed],
  layer: Int,
  start: Int,
  length: Int,
  repairs: [Repair],
) -> Bool {
  every spot in start..start + length { finds_weld(burst, own, earlier, layer, spot, repairs) }
}

// Whether `burst` finds weld of `layer` along an unbroken length of more than `overlap`.
pub spec fn lies_on(
  burst: Burst,
  own: Int,
  earlier: [Placed],
  layer: Int,
  overlap: Int,
  repairs: [Repair],
) -> Bool {
  opaque

  any start in burst.span.low..burst.span.high - overlap {
    finds_weld_along(burst, own, earlier, layer, start, overlap + 1, repairs)
  }
}

// Whether `entry` is just above the highest layer that it lies on, or else in the root.
pub spec fn is_on_top(entry: Placed, earlier: [Placed], overlap: Int, repairs: [Repair]) -> Bool {
  below = entry.layer - 1
  (entry.layer == 0 or lies_on(entry.burst, below, earlier, below, overlap, repairs))
    and every other in earlier {
      other.layer < entry.layer
        or not lies_on(entry.burst, other.layer, earlier, other.layer, overlap, repairs)
    }
}

pub spec fn was_cut(entry: Placed, repair: Repair) -> Bool {
  takes_from(repair, entry.burst, entry.layer) and repair.overlaps(entry.burst.span)
}

pub spec fn is_welded_again(layer: Int, earlier: [Placed], repair: Repair) -> Bool {
  any entry in earlier {
    entry.layer == layer and is_later(entry.burst, repair) and repair.overlaps(entry.burst.span)
  }
}

// A later burst on the length of `repair` refills it, unless that took from long bursts, and each
// of their passes has been welded again beneath `layer`. One that was already burning does so only
// if it goes no higher than one of those.
pub spec fn is_refill(burst: Burst, layer: Int, earlier: [Placed], repair: Repair) -> Bool {
  opaque

  is_refilled = (any entry in earlier { was_cut(entry, repair) }) and every entry in earlier {
    if was_cut(entry, repair) {
      entry.layer < layer and is_welded_again(entry.layer, earlier, repair)
    }
  }

  is_later(burst, repair)
    and repair.overlaps(burst.span)
    and if burst.head.started < repair.time {
      any entry in earlier { was_cut(entry, repair) and layer <= entry.layer }
    } else {
      not is_refilled
    }
}

// Whether each burst is in the layer that the ones before it call for, and lists what it refills.
pub spec fn is_layered(long_bursts: [Placed], overlap: Int, repairs: [Repair]) -> Bool {
  every at, entry in long_bursts {
    is_long(entry.burst, overlap)
      and is_on_top(entry, long_bursts[..at], overlap, repairs)
      and entry.refills
        == repairs.filter(repair => is_refill(entry.burst, entry.layer, long_bursts[..at], repair))
  }
}

pub proof fn stays_layered(long_bursts: [Placed], next: Placed, overlap: Size, repairs: [Repair]) {
  require is_layered(long_bursts, overlap, repairs)
  require is_long(next.burst, overlap), is_on_top(next, long_bursts, overlap, repairs)
  require next.refills
    == repairs.filter(repair => is_refill(next.burst, next.layer, long_bursts, repair))
  claim is_layered(long_bursts + [next], overlap, repairs)
}

// Whether `other` refills a repair that came after `short`, and so has no part in where it goes.
spec fn refills_after(other: Placed, short: Burst) -> Bool {
  any repair in other.refills { not is_later(short, repair) }
}

// The repairs that had taken from `other` by the time that `short` came.
spec fn cuts_before(short: Burst, other: Placed, repairs: [Repair]) -> [Repair] {
  repairs.filter(repair => is_between(repair, other.burst, other.layer, short))
}

// Whether `short` comes within `overlap` of an end of what's left of `other`.
pub spec fn is_at_end_of(short: Burst, other: Placed, overlap: Int, repairs: [Repair]) -> Bool {
  opaque

  not refills_after(other, short)
    and any point in short.span.low - overlap..short.span.high + overlap + 1 {
      remaining_weld.is_end(point, other.burst, cuts_before(short, other, repairs))
    }
}

// Whether what's left of `other` runs over all of the place of `short`, without stopping nearby.
pub spec fn runs_across(other: Placed, short: Burst, overlap: Int, repairs: [Repair]) -> Bool {
  opaque

  other.burst.span.low <= short.span.low
    and short.span.high <= other.burst.span.high
    and (every cut in cuts_before(short, other, repairs) {
      cut.high < short.span.low or short.span.high < cut.low
    })
    and not refills_after(other, short)
    and not is_at_end_of(short, other, overlap, repairs)
}

// Whether `other` had welded `spot` when `short` was struck, and that weld was still there.
pub spec fn had_left_spot(other: Placed, spot: Int, short: Burst, repairs: [Repair]) -> Bool {
  other.burst.span_by(short.head.started) is some(visited)
    and visited.covers(spot)
    and remaining_weld.is_spot_left(spot, other.burst, cuts_before(short, other, repairs))
}

// The same for the point where `short` was struck, which is all that it covers if it has no length.
pub spec fn had_left_point(other: Placed, short: Burst, repairs: [Repair]) -> Bool {
  other.burst.span_by(short.head.started) is some(visited)
    and visited.includes(short.span.low)
    and remaining_weld.is_point_left(
      short.span.low,
      other.burst,
      cuts_before(short, other, repairs),
    )
}

// Whether the bursts of `layer`, alone or together, covered all of `short` when it was struck.
pub spec fn lies_wholly_on(
  short: Burst,
  layer: Int,
  long_bursts: [Placed],
  repairs: [Repair],
) -> Bool {
  opaque

  if short.span.low == short.span.high {
    any other in long_bursts {
      other.layer == layer and had_left_point(other, short, repairs)
    }
  } else {
    every spot in short.span.low..short.span.high {
      any other in long_bursts {
        other.layer == layer and had_left_spot(other, spot, short, repairs)
      }
    }
  }
}

// Whether, in `layer`, `short` would be in order with each burst that runs across it, and not
// beneath a pass that it lies wholly on.
pub spec fn fits_in(
  short: Burst,
  layer: Int,
  long_bursts: [Placed],
  overlap: Int,
  repairs: [Repair],
) -> Bool {
  (every other in long_bursts {
    if runs_across(other, short, overlap, repairs) {
      if other.burst.passed_before(short) { other.layer <= layer } else { layer <= other.layer }
    }
  })
    and every beneath: Size {
      if lies_wholly_on(short, beneath, long_bursts, repairs) { beneath <= layer }
    }
}

// Whether `short` is at an end of `entry`, and no other pass lies between them.
pub spec fn could_join(
  short: Burst,
  entry: Placed,
  long_bursts: [Placed],
  overlap: Int,
  repairs: [Repair],
) -> Bool {
  is_at_end_of(short, entry, overlap, repairs)
    and fits_in(short, entry.layer, long_bursts, overlap, repairs)
}

// Whether `long` is from the machine that made `short`, and no more than five minutes from it.
spec fn is_own_and_recent(long: Burst, short: Burst) -> Bool {
  long.head.machine == short.head.machine and short.time_apart(long) <= 5m
}

// Whether `short` would as soon join `first` as `second`.
spec fn is_as_near(first: Burst, second: Burst, short: Burst) -> Bool {
  if is_own_and_recent(first, short) == is_own_and_recent(second, short) {
    short.time_apart(first) <= short.time_apart(second)
  } else {
    is_own_and_recent(first, short)
  }
}

// Whether `layer` has the nearest burst of those that `short` could join.
pub spec fn is_stutter_of(
  short: Burst,
  long_bursts: [Placed],
  layer: Int,
  overlap: Int,
  repairs: [Repair],
) -> Bool {
  any nearest in long_bursts {
    nearest.layer == layer
      and could_join(short, nearest, long_bursts, overlap, repairs)
      and every other in long_bursts {
        if could_join(short, other, long_bursts, overlap, repairs) {
          is_as_near(nearest.burst, other.burst, short)
        }
      }
  }
}

// Whether `burst` is too short to be a layer, and could join no burst that is one.
pub spec fn is_stray(burst: Burst, long_bursts: [Placed], overlap: Int, repairs: [Repair]) -> Bool {
  not is_long(burst, overlap)
    and every other in long_bursts { not could_join(burst, other, long_bursts, overlap, repairs) }
}

// Whether the passes hold the bursts of `long_bursts`, each in its layer, and otherwise only
// stutters. None of them is empty.
pub spec fn are_passes_of(
  passes: [List<Burst>],
  long_bursts: [Placed],
  overlap: Int,
  repairs: [Repair],
) -> Bool {
  (every entry in long_bursts {
    entry.layer < passes.size and passes[entry.layer].has(entry.burst)
  })
    and every layer, pass in passes {
      pass.size > 0 and every burst in pass {
        if is_long(burst, overlap) {
          any entry in long_bursts { entry.layer == layer and entry.burst == burst }
        } else {
          is_stutter_of(burst, long_bursts, layer, overlap, repairs)
        }
      }
    }
}

// Whether `placed` has the bursts of the passes, each with its layer, and no others.
pub spec fn lists_passes(placed: [Placed], passes: [List<Burst>]) -> Bool {
  (every entry in placed {
    entry.layer < passes.size and passes[entry.layer].has(entry.burst)
  })
    and every layer, pass in passes {
      every burst in pass {
        any entry in placed { entry.layer == layer and entry.burst == burst }
      }
    }
}

// Whether `after` has the passes of `before`, with the burst of `next` added to its layer.
spec fn is_joined(before: [List<Burst>], after: [List<Burst>], next: Placed) -> Bool {
  next.layer < before.size and after.size == before.size and every layer, pass in after {
    pass == if layer == next.layer { before[layer] + [next.burst] } else { before[layer] }
  }
}

pub proof fn stay_passes_of(
  before: [List<Burst>],
  after: [List<Burst>],
  next: Placed,
  long_bursts: [Placed],
  overlap: Size,
  repairs: [Repair],
) {
  require is_joined(before, after, next), are_passes_of(before, long_bursts, overlap, repairs)
  require not is_long(next.burst, overlap)
  require is_stutter_of(next.burst, long_bursts, next.layer, overlap, repairs)
  claim are_passes_of(after, long_bursts, overlap, repairs)
}

pub proof fn stay_listed(
  before: [List<Burst>],
  after: [List<Burst>],
  next: Placed,
  done: [Placed],
  rest: [Placed],
) {
  require is_joined(before, after, next), lists_passes(done + rest, before)
  claim lists_passes(done + [next] + rest, after)
}

// Whether `placed` has all of the bursts but the strays, and `long_bursts` the long ones, in their
// order.
pub spec fn keeps_order(
  placed: [Placed],
  long_bursts: [Placed],
  bursts: [Burst],
  overlap: Int,
  repairs: [Repair],
) -> Bool {
  placed.map(entry => entry.burst)
      == bursts.filter(burst => not is_stray(burst, long_bursts, overlap, repairs))
    and long_bursts.map(entry => entry.burst) == bursts.filter(burst => is_long(burst, overlap))
}

// Whether `entry` lies on a pass above its own. Here `earlier` has the short bursts too.
pub spec fn is_too_low(entry: Placed, earlier: [Placed], overlap: Int, repairs: [Repair]) -> Bool {
  any other in earlier {
    other.layer > entry.layer
      and lies_on(entry.burst, entry.layer, earlier, other.layer, overlap, repairs)
  }
}

pub spec fn has_too_low(placed: [Placed], burst: Burst, overlap: Int, repairs: [Repair]) -> Bool {
  any at, entry in placed {
    entry.burst == burst and is_too_low(entry, placed[..at], overlap, repairs)
  }
}

pub spec fn has_none_too_low(placed: [Placed], overlap: Int, repairs: [Repair]) -> Bool {
  every at, entry in placed { not is_too_low(entry, placed[..at], overlap, repairs) }
}

// Weld that's laid over weld is never taken for one pass, or for a pass beneath it, unless a repair
// came between them there.
pub proof fn rewelding_is_higher(
  long_bursts: [Placed],
  overlap: Size,
  repairs: [Repair],
  first: Size,
  second: Size,
  start: Int,
) {
  require is_layered(long_bursts, overlap, repairs), first < second < long_bursts.size
  require every spot in start..start + overlap + 1 {
    long_bursts[first].burst.span.covers(spot)
      and long_bursts[second].burst.span.covers(spot)
      and meet_at(
        spot,
        long_bursts[first],
        long_bursts[second].burst,
        long_bursts[first].layer,
        repairs,
      )
  }

  claim long_bursts[first].layer < long_bursts[second].layer

  spec (upper, layer) = (long_bursts[second].burst, long_bursts[first].layer)
  prove finds_weld_along(upper, layer, long_bursts[..second], layer, start, overlap + 1, repairs)
}

// A short burst never counts for a pass that was already buried, or for one above weld that was yet
// to be laid, so it can't hide a gap there.
pub proof fn short_burst_skips_no_pass(
  passes: [List<Burst>],
  long_bursts: [Placed],
  overlap: Size,
  repairs: [Repair],
  layer: Size,
  short: Burst,
  across: Placed,
) {
  require are_passes_of(passes, long_bursts, overlap, repairs),
    layer < passes.size,
    long_bursts.has(across)
  require passes[layer].has(short), not is_long(short, overlap)
  require runs_across(across, short, overlap, repairs)
  claim if across.burst.ended() < short.head.started { across.layer <= layer }
  claim if short.ended() < across.burst.head.started { layer <= across.layer }
}

// A short burst that lies wholly on what's left of a pass's finished long bursts never counts for a
// pass beneath, however near their ends it is.
pub proof fn short_burst_stays_on_top(
  passes: [List<Burst>],
  long_bursts: [Placed],
  overlap: Size,
  repairs: [Repair],
  layer: Size,
  short: Burst,
  beneath: Size,
) {
  require are_passes_of(passes, long_bursts, overlap, repairs), layer < passes.size
  require passes[layer].has(short), not is_long(short, overlap), short.span.low < short.span.high
  require every spot in short.span.low..short.span.high {
    any entry in long_bursts {
      entry.layer == beneath
        and entry.burst.ended() <= short.head.started
        and remaining_weld.is_spot_left(spot, entry.burst, cuts_before(short, entry, repairs))
    }
  }

  claim beneath <= layer
}
