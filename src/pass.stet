// One pass of a seam, and whether a burst lies on it.
import ./burst { Burst }
import ./coverage { Coverage }
import ./layer_rules { Placed }
import ./remaining_weld
import ./repair { Repair }
import ./span { Distance, Span }

pub type Pass { pub readonly bursts: List<Burst>, pub readonly coverage: Coverage }
  claim every spot: Int {
    @coverage.covers(spot) == (any burst in @bursts { burst.span.covers(spot) })
  }
  claim every run in @coverage.runs {
    any burst in @bursts { burst.span.low == run.low }
  }
  claim every run in @coverage.runs {
    any burst in @bursts { burst.span.high == run.high }
  }

pub fn Pass.new() -> Pass { Pass { bursts: [], coverage: Coverage() } }

pub fn Pass.add(edit self, burst: Burst) {
  @coverage.add(burst.span)
  @bursts.push(burst)
}

pub spec fn times_in(passes: [Pass], burst: Burst) -> Int {
  passes.sum(pass => pass.bursts.count_of(burst))
}

// Begins a new pass if `layer` is just above the top one.
pub fn add_to_layer(edit passes: List<Pass>, burst: Burst, layer: Size) {
  claim every other: Burst {
    times_in(passes, other) == times_in(old passes, other) + if other == burst { 1 } else { 0 }
  }

  if layer == passes.size { passes.push(Pass()) }
  passes[layer].add(burst)
}

// Whether `span` overlaps the pass by more than a restart would. Each run is measured by itself,
// since a burst that closes a gap has a short overlap at both of its ends.
pub fn Pass.lies_under(self, span: Span, restart_overlap: Distance) -> Bool {
  @coverage.runs.any(run => run.overlap(span) > restart_overlap)
}

// An unbroken welded length is always in one run, since the spot after a run is never welded.
proof fn long_run_means_lies_on(
  welded: Coverage,
  burst: Burst,
  own: Int,
  earlier: [Placed],
  layer: Int,
  overlap: Distance,
  repairs: [Repair],
) {
  spec span = burst.span

  require every spot in span.low..span.high {
    welded.covers(spot) == layer_rules.finds_weld(burst, own, earlier, layer, spot, repairs)
  }

  spec has_long_run = any run in welded.runs { run.overlap(span) > overlap }
  spec lies_on = layer_rules.lies_on(burst, own, earlier, layer, overlap, repairs)
  claim has_long_run == lies_on

  prove every run in welded.runs {
    if run.overlap(span) > overlap { lies_on }
  } by {
    spec start = max(run.low, span.low)

    prove layer_rules.finds_weld_along(burst, own, earlier, layer, start, overlap + 1, repairs)
  }

  prove every start in span.low..span.high - overlap {
    if layer_rules.finds_weld_along(burst, own, earlier, layer, start, overlap + 1, repairs) {
      has_long_run
    }
  } by {
    prove every run in welded.runs {
      if run.covers(start) { run.overlap(span) > overlap }
    } by {
      prove not welded.covers(run.high)
    }
  }
}

// Repairs only take weld away, so a burst that lies on what's left of a pass overlaps the whole.
pub proof fn lying_on_means_overlap(
  pass: Pass,
  burst: Burst,
  earlier: [Placed],
  layer: Int,
  overlap: Distance,
  repairs: [Repair],
) {
  require layer_rules.lies_on(burst, layer, earlier, layer, overlap, repairs)
  require every entry in earlier {
    if entry.layer == layer { pass.bursts.has(entry.burst) }
  }

  claim pass.lies_under(burst.span, overlap)

  spec whole = pass.bursts.map(done => Placed { burst: done, layer: 0 })
  long_run_means_lies_on(pass.coverage, burst, 0, whole, 0, overlap, [])
}

// The weld of `layer` that's left for `burst` to lie on, if that's in the layer `own`.
fn weld_under(
  burst: Burst,
  own: Size,
  earlier: [Placed],
  layer: Size,
  repairs: [Repair],
) -> Coverage {
  claim every spot in burst.span.low..burst.span.high {
    result.covers(spot) == layer_rules.finds_weld(burst, own, earlier, layer, spot, repairs)
  }

  var spans = List<Span>()
  for at, entry in earlier {
    invariant every spot in burst.span.low..burst.span.high {
      (any span in spans { span.covers(spot) })
        == layer_rules.finds_weld(burst, own, earlier[..at], layer, spot, repairs)
    }

    lower = entry.burst
    if entry.layer != layer or not lower.span.touches(burst.span) { continue }
    cuts = repairs.filter(repair => {
      repair.comes_between(lower, layer, burst) or repair.comes_between(burst, own, lower)
    })

    spans += remaining_weld.cut_out(lower, cuts).map(piece => piece.span)
  }

  Coverage.of(spans)
}

// Like `lies_under`, but only by what repairs have left. The pass has the bursts of `layer`.
pub fn Pass.still_lies_under(
  self,
  burst: Burst,
  own: Size,
  earlier: [Placed],
  layer: Size,
  restart_overlap: Distance,
  repairs: [Repair],
) -> Bool {
  proved require every spot: Int {
    @coverage.covers(spot) == layer_rules.was_welded(earlier, layer, spot)
  }

  claim result == layer_rules.lies_on(burst, own, earlier, layer, restart_overlap, repairs)
  claim if result { @lies_under(burst.span, restart_overlap) }

  // With no repairs, the burst would find all of the pass, and with some it can only find less.
  proof long_run_means_lies_on(@coverage, burst, own, earlier, layer, restart_overlap, [])
  if not @lies_under(burst.span, restart_overlap) { return false }
  near = repairs.filter(repair => repair.touches(burst.span))
  if near.is_empty() {
    proof long_run_means_lies_on(@coverage, burst, own, earlier, layer, restart_overlap, repairs)
    return true
  }

  left = weld_under(burst, own, earlier, layer, near)
  proof long_run_means_lies_on(left, burst, own, earlier, layer, restart_overlap, repairs)
  left.runs.any(run => run.overlap(burst.span) > restart_overlap)
}
