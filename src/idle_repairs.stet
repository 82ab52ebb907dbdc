// Finds the repairs that have nothing to remove, whose time or place is probably wrong.
import ./assembly { Assembly }
import ./burst { Burst }
import ./remaining_weld
import ./repair { Repair, takes_from }
import ./unassigned { loose_layer }

// Whether `repair` takes some length of the burst that the `earlier` repairs had left, or the whole
// of a burst that has no length.
spec fn takes_some_of(repair: Repair, earlier: [Repair], burst: Burst, layer: Int) -> Bool {
  opaque

  cuts = remaining_weld.cuts_in(burst, layer, earlier)
  takes_from(repair, burst, layer)
    and if burst.span.length() == 0 {
      repair.includes(burst.span.low) and remaining_weld.is_point_left(burst.span.low, burst, cuts)
    } else {
      any spot in repair.low..repair.high { remaining_weld.is_spot_left(spot, burst, cuts) }
    }
}

fn cuts_into(repair: Repair, earlier: [Repair], burst: Burst, layer: Size) -> Bool {
  claim result == takes_some_of(repair, earlier, burst, layer)

  if not repair.touches(burst.span) or not repair.applies_to(burst, layer) { return false }
  pieces = remaining_weld.pieces_left(burst, layer, earlier)
  spec cuts = remaining_weld.cuts_in(burst, layer, earlier)
  prove every piece in pieces {
    if repair.overlaps(piece.span) {
      remaining_weld.is_spot_left(max(repair.low, piece.span.low), burst, cuts)
    }
  }

  pieces.any(piece => burst.span.length() == 0 or repair.overlaps(piece.span))
}

// Whether `repair` takes weld from any burst of the assembly, even a loose one.
pub spec fn takes_weld(repair: Repair, earlier: [Repair], assembly: Assembly) -> Bool {
  (any entry in assembly.all_in_order { takes_some_of(repair, earlier, entry.burst, entry.layer) })
    or any entry in assembly.unassigned { takes_some_of(repair, earlier, entry.burst, loose_layer) }
}

fn has_weld_to_remove(repair: Repair, earlier: [Repair], assembly: Assembly) -> Bool {
  claim result == takes_weld(repair, earlier, assembly)

  assembly.all_in_order.any(entry => cuts_into(repair, earlier, entry.burst, entry.layer))
    or assembly.unassigned.any(entry => cuts_into(repair, earlier, entry.burst, loose_layer))
}

// Whether `idle` has just the repairs that take no weld, in their order.
pub spec fn are_idle(idle: [Repair], repairs: [Repair], assembly: Assembly) -> Bool {
  idle
    == range_list(0, repairs.size)
      .filter(at => not takes_weld(repairs[at], repairs[..at], assembly))
      .map(at => repairs[at])
}

// Takes the repairs in the order that they take effect.
pub fn find(assembly: Assembly, repairs: [Repair]) -> List<Repair> {
  claim are_idle(result, repairs, assembly)

  var idle = List<Repair>()
  for at, repair in repairs {
    if not has_weld_to_remove(repair, repairs[..at], assembly) { idle.push(repair) }
  }

  idle
}
