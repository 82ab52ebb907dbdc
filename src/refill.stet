// Tells which long bursts refill a repair. A refill has no part in where earlier short bursts go.
import ./burst { Burst }
import ./layer_rules { Placed }
import ./repair { Repair }

// The repairs that a long burst refills, if it goes in `layer`.
pub fn refilled_by(
  burst: Burst,
  layer: Size,
  earlier: [Placed],
  repairs: [Repair],
) -> List<Repair> {
  claim result == repairs.filter(repair => layer_rules.is_refill(burst, layer, earlier, repair))

  repairs.filter(repair => refills(burst, layer, earlier, repair))
}

fn refills(burst: Burst, layer: Size, earlier: [Placed], repair: Repair) -> Bool {
  claim result == layer_rules.is_refill(burst, layer, earlier, repair)

  if not repair.overlaps(burst.span) or repair.comes_after(burst) { return false }
  var cut = Set<Size>(), welded_again = Set<Size>()
  for at, entry in earlier {
    invariant every below: Size {
      cut.has(below)
        == any done in earlier[..at] { done.layer == below and layer_rules.was_cut(done, repair) }
    }

    invariant every below: Size {
      welded_again.has(below) == layer_rules.is_welded_again(below, earlier[..at], repair)
    }

    if not repair.overlaps(entry.burst.span) { continue }
    if repair.applies_to(entry.burst, entry.layer) { cut.add(entry.layer) }
    if not repair.comes_after(entry.burst) { welded_again.add(entry.layer) }
  }

  // A torch that was already burning keeps its own false start, unless it does go in the hole.
  if burst.head.started < repair.time { return cut.any(below => below >= layer) }
  cut.is_empty() or cut.any(below => below >= layer or not welded_again.has(below))
}
