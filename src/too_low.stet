// Finds the bursts that were given too low a pass, because the weld that they lie on was laid
// partly by short bursts, which have no part in the stacking.
import ./burst { Burst }
import ./coverage { Coverage }
import ./layer_rules { Placed }
import ./pass { Pass }
import ./repair { Repair }
import ./span { Distance }

// `welded` has the passes that the `earlier` bursts make.
fn lies_on_higher(
  entry: Placed,
  welded: [Pass],
  earlier: [Placed],
  restart_overlap: Distance,
  repairs: [Repair],
) -> Bool {
  proved require layer_rules.lists_passes(earlier, welded.map(pass => pass.bursts))
  claim result == layer_rules.is_too_low(entry, earlier, restart_overlap, repairs)

  (burst, own) = (entry.burst, entry.layer)
  for layer in own + 1..welded.size {
    if welded[layer].still_lies_under(burst, own, earlier, layer, restart_overlap, repairs) {
      return true
    }
  }

  false
}

// Bursts that lie on a pass above their own, now that the short ones count. Weld that's laid near
// one of them is unsettled, since it may change passes once that one has gone, and so isn't judged.
pub fn find_too_low(placed: [Placed], restart_overlap: Distance, repairs: [Repair]) -> List<Burst> {
  claim every burst in result {
    layer_rules.has_too_low(placed, burst, restart_overlap, repairs)
  }

  claim if result.is_empty() {
    layer_rules.has_none_too_low(placed, restart_overlap, repairs)
  }

  var found = List<Burst>(), welded = List<Pass>(), unsettled = Coverage()
  for at, entry in placed {
    invariant layer_rules.lists_passes(placed[..at], welded.map(pass => pass.bursts))
    invariant every burst in found {
      layer_rules.has_too_low(placed, burst, restart_overlap, repairs)
    }

    invariant if found.is_empty() {
      unsettled.runs.is_empty() and every i in 0..at {
        not layer_rules.is_too_low(placed[i], placed[..i], restart_overlap, repairs)
      }
    }

    span = entry.burst.span

    // A short burst under this one may have joined a burst that ends this far away.
    if unsettled.touches(span.widened(2 * restart_overlap)) {
      unsettled.add(span)
    } else if lies_on_higher(entry, welded, placed[..at], restart_overlap, repairs) {
      found.push(entry.burst)
      unsettled.add(span)
    }

    welded.grow_to(entry.layer + 1, Pass())
    welded[entry.layer].add(entry.burst)
  }

  found
}
