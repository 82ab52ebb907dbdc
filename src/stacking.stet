// Stacks up a seam's long bursts, which are the ones that make layers.
import ./burst { Burst }
import ./layer_rules { Placed }
import ./pass { Pass, add_to_layer, times_in }
import ./refill
import ./repair { Repair }
import ./span { Distance }

// The long bursts by pass, starting with the root, and again in the order that they were laid.
pub data Stack { passes: List<Pass> = [], long_in_order: List<Placed> = [] }

// Whether each burst carries the weld on at one end or the other, going back over no more than
// `overlap` of it.
pub spec fn are_restarts(bursts: [Burst], overlap: Distance) -> Bool {
  every at, next in bursts {
    (every earlier in bursts[..at] { earlier.span.high - next.span.low <= overlap })
      or (every earlier in bursts[..at] { next.span.high - earlier.span.low <= overlap })
  }
}

// A burst this short overlaps everything by no more than a restart would, so where it lies can't
// show which layer it's in.
pub fn is_short(burst: Burst, restart_overlap: Distance) -> Bool {
  burst.span.length() <= restart_overlap
}

// The layer just above the highest pass that lies under `burst`.
fn Stack.layer_for(self, burst: Burst, restart_overlap: Distance, repairs: [Repair]) -> Size {
  proved require layer_rules.lists_passes(@long_in_order, @passes.map(pass => pass.bursts))
  claim result <= @passes.size
  claim result == 0 or @passes[result - 1].lies_under(burst.span, restart_overlap)
  claim layer_rules.is_on_top(
    Placed { burst, layer: result },
    @long_in_order,
    restart_overlap,
    repairs,
  )

  for layer, pass in reverse @passes {
    if pass.still_lies_under(burst, layer, @long_in_order, layer, restart_overlap, repairs) {
      return layer + 1
    }
  }

  0
}

// Stacks up the bursts that are long enough to make layers, and leaves out the rest.
pub fn stack(bursts: [Burst], restart_overlap: Distance, repairs: [Repair]) -> Stack {
  claim result.long_in_order.map(entry => entry.burst)
    == bursts.filter(burst => layer_rules.is_long(burst, restart_overlap))
  claim layer_rules.is_layered(result.long_in_order, restart_overlap, repairs)
  claim layer_rules.are_passes_of(
    result.passes.map(pass => pass.bursts),
    result.long_in_order,
    restart_overlap,
    repairs,
  )
  claim if are_restarts(bursts, restart_overlap) { result.passes.size <= 1 }
  claim every burst: Burst {
    times_in(result.passes, burst)
      == if is_short(burst, restart_overlap) { 0 } else { bursts.count_of(burst) }
  }

  var stacked = Stack {}
  for at, burst in bursts {
    // Each burst so far is where the rule puts it. The next two tie that list to the passes.
    invariant layer_rules.is_layered(stacked.long_in_order, restart_overlap, repairs)
    invariant every entry in stacked.long_in_order {
      entry.layer < stacked.passes.size and stacked.passes[entry.layer].bursts.has(entry.burst)
    }

    invariant every layer, pass in stacked.passes {
      pass.bursts.size > 0 and every done in pass.bursts {
        any entry in stacked.long_in_order { entry.layer == layer and entry.burst == done }
      }
    }

    // A restart lies on none of the bursts before it, so it stays in the root.
    invariant if are_restarts(bursts, restart_overlap) { stacked.passes.size <= 1 }
    invariant every pass in stacked.passes {
      every done in pass.bursts { bursts[..at].has(done) }
    }

    // Each long burst so far is in exactly one pass.
    invariant every other: Burst {
      times_in(stacked.passes, other)
        == if is_short(other, restart_overlap) { 0 } else { bursts[..at].count_of(other) }
    }

    if is_short(burst, restart_overlap) { continue }
    prove every pass in stacked.passes {
      if are_restarts(bursts, restart_overlap) { not pass.lies_under(burst.span, restart_overlap) }
    }

    layer = stacked.layer_for(burst, restart_overlap, repairs)
    refilled = refill.refilled_by(burst, layer, stacked.long_in_order, repairs)
    next = Placed { burst, layer, refills: refilled }
    proof layer_rules.stays_layered(stacked.long_in_order, next, restart_overlap, repairs)
    add_to_layer(edit stacked.passes, burst, layer)
    stacked.long_in_order.push(next)
  }

  stacked
}
