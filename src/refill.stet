// Tells which long bursts refill a repair. A refill has no part in where earlier short bursts go.
import ./burst { Burst }
import ./layer_rules { Placed }
import ./repair { Repair }

// The repairs that a long burst refills, if it goes in `layer`.
pub fn refilled_by(
  burst: Burst,
  layer: Size,
  earlier: [Placed],
  repairs: [Repair],
) -> List<Repair> {
  claim result == repairs.filter(repair => layer_rules.is_refill(burst, layer, earlier, repair))

  repairs.filter(repair => refills(burst, layer, earlier, repair))
}

// What a repair left to be filled: the layers whose long bursts it cut, and those that have been
// welded there since.
data Hole { cut: Set<Size>, welded_again: Set<Size> }

fn hole_of(repair: Repair, earlier: [Placed]) -> Hole {
  claim every layer: Size {
    result.cut.has(layer)
      == any done in earlier { done.layer == layer and layer_rules.was_cut(done, repair) }
  }

  claim every layer: Size {
    result.welded_again.has(layer) == layer_rules.is_welded_again(layer, earlier, repair)
  }

  var cut = Set<Size>(), welded_again = Set<Size>()
  for at, entry in earlier {
    invariant every below: Size {
      cut.has(below)
        == any done in earlier[..at] { done.layer == below and layer_rules.was_cut(done, repair) }
    }

    invariant every below: Size {
      welded_again.has(below) == layer_rules.is_welded_again(below, earlier[..at], repair)
    }

    if not repair.overlaps(entry.burst.span) { continue }
    if repair.applies_to(entry.burst, entry.layer) { cut.add(entry.layer) }
    if not repair.comes_after(entry.burst) { welded_again.add(entry.layer) }
  }

  Hole { cut, welded_again }
}

// Whether weld in `layer` is down in the hole, and not on top of it.
fn Hole.holds(self, layer: Size) -> Bool { @cut.any(top => layer <= top) }

// If no long burst was cut, nothing shows how deep the hole is, so it's never known to be full.
fn Hole.is_full(self) -> Bool { not @cut.is_empty() and @welded_again.has_all(@cut) }

// A later burst is the refill if it goes in the hole, or may have been struck to fill it. One that
// was already burning was struck for other work, and so keeps its own false start.
fn refills(burst: Burst, layer: Size, earlier: [Placed], repair: Repair) -> Bool {
  claim result == layer_rules.is_refill(burst, layer, earlier, repair)

  if not repair.overlaps(burst.span) or repair.comes_after(burst) { return false }
  hole = hole_of(repair, earlier)
  is_struck_to_fill = repair.time <= burst.head.started and not hole.is_full()
  hole.holds(layer) or is_struck_to_fill
}
