// What repairs do to an assembly: which bursts they remove, and which of them find nothing to take.
import ./assembly { Assembly }
import ./burst { Burst }
import ./remnant
import ./repair { Repair, is_later, takes_from }
import ./unassigned { Unassigned, loose_layer }

// The code and its claims share `loose_layer`, so this says what it has to mean.
pub proof fn only_pass_1_takes_a_loose_burst(repair: Repair, burst: Burst) {
  claim takes_from(repair, burst, loose_layer) == (repair.pass == 1 and not is_later(burst, repair))
}

// Whether repairs took all of a burst in this layer.
pub spec fn is_gone(burst: Burst, layer: Int, repairs: [Repair]) -> Bool {
  opaque

  cuts = remnant.cuts_in(burst, layer, repairs)
  every at in burst.span.low..burst.span.high + 1 {
    not remnant.is_spot_left(at, burst, cuts) and not remnant.is_point_left(at, burst, cuts)
  }
}

fn has_nothing_left(burst: Burst, layer: Size, repairs: [Repair]) -> Bool {
  claim result == is_gone(burst, layer, repairs)

  pieces = remnant.pieces_left(burst, layer, repairs)
  spec cuts = remnant.cuts_in(burst, layer, repairs)
  prove every piece in pieces {
    remnant.is_spot_left(piece.span.low, burst, cuts)
      or remnant.is_point_left(piece.span.low, burst, cuts)
  }

  pieces.is_empty()
}

// Each pass's bursts that have something left, and all of the others.
pub data Survivors { passes: List<List<Burst>>, unassigned: List<Unassigned> }

// Whether each pass has just its bursts that have something left. The only passes to go are empty
// ones at the top, beyond the first `pass_count`, and any that are added to make up that count are
// empty.
pub spec fn are_passes_left(
  passes: [List<Burst>],
  assembly: Assembly,
  pass_count: Int,
  repairs: [Repair],
) -> Bool {
  pass_count <= passes.size <= max(assembly.passes.size, pass_count)
    and (every layer in assembly.passes.size..passes.size { passes[layer].size == 0 })
    and (passes.size == pass_count or passes.last() is some(top) and top.size > 0)
    and every layer, pass in assembly.passes {
      left = pass.bursts.filter(burst => not is_gone(burst, layer, repairs))
      if layer < passes.size { passes[layer] == left } else { left.size == 0 }
    }
}

// Whether a burst is listed as removed only if it's gone, and the other loose ones are as they
// were.
pub spec fn are_fairly_removed(
  unassigned: [Unassigned],
  assembly: Assembly,
  repairs: [Repair],
) -> Bool {
  unassigned.filter(entry => entry.is_loose())
      == assembly.unassigned.filter(entry => not is_gone(entry.burst, loose_layer, repairs))
    and every entry in unassigned {
      if entry.reason == :removed { was_removed(entry.burst, assembly, repairs) }
    }
}

spec fn was_removed(burst: Burst, assembly: Assembly, repairs: [Repair]) -> Bool {
  (any layer, pass in assembly.passes { pass.bursts.has(burst) and is_gone(burst, layer, repairs) })
    or any entry in assembly.unassigned {
      entry.burst == burst and is_gone(burst, loose_layer, repairs)
    }
}

// The bursts of a layer that have something left, and the others.
fn split(bursts: [Burst], layer: Size, repairs: [Repair]) -> (List<Burst>, List<Unassigned>) {
  claim result.0 == bursts.filter(burst => not is_gone(burst, layer, repairs))
  claim every entry in result.1 {
    entry.reason == :removed and bursts.has(entry.burst) and is_gone(entry.burst, layer, repairs)
  }

  claim every burst: Burst {
    result.0.count_of(burst) + result.1.count(entry => entry.burst == burst)
      == bursts.count_of(burst)
  }

  var left = List<Burst>(), removed = List<Unassigned>()
  for burst in bursts {
    if has_nothing_left(burst, layer, repairs) {
      removed.push(Unassigned { burst, reason: :removed })
    } else {
      left.push(burst)
    }
  }

  (left, removed)
}

// The result has at least the `pass_count` passes that the limits call for, even if nobody welded
// them.
pub fn survivors(assembly: Assembly, pass_count: Size, repairs: [Repair]) -> Survivors {
  proved require every entry in assembly.unassigned { entry.is_loose() }
  claim every burst: Burst {
    result.passes.sum(pass => pass.count_of(burst))
        + result.unassigned.count(entry => entry.burst == burst)
      == assembly.times_listed(burst)
  }

  claim are_passes_left(result.passes, assembly, pass_count, repairs)
  claim are_fairly_removed(result.unassigned, assembly, repairs)
  claim every entry in assembly.unassigned {
    reason = if is_gone(entry.burst, loose_layer, repairs) { :removed } else { entry.reason }
    result.unassigned.has(Unassigned { ..entry, reason })
  }

  claim every entry in result.unassigned { entry.is_loose() or entry.reason == :removed }

  var unassigned = assembly.unassigned.map(entry => {
    is_removed = has_nothing_left(entry.burst, loose_layer, repairs)
    if is_removed { Unassigned { ..entry, reason: :removed } } else { entry }
  })

  var passes = List<List<Burst>>()
  for layer, pass in assembly.passes {
    invariant passes.size == layer and every i, left in passes {
      left == assembly.passes[i].bursts.filter(burst => not is_gone(burst, i, repairs))
    }

    invariant are_fairly_removed(unassigned, assembly, repairs)
    invariant every burst: Burst {
      passes.sum(left => left.count_of(burst)) + unassigned.count(entry => entry.burst == burst)
        == assembly.passes[..layer].sum(done => done.bursts.count_of(burst))
          + assembly.unassigned.count(entry => entry.burst == burst)
    }

    (left, removed) = split(pass.bursts, layer, repairs)
    passes.push(left)
    unassigned += removed
  }

  while passes.size > pass_count and passes[passes.size - 1].is_empty() { _ = passes.pop() }
  passes.grow_to(pass_count, [])

  Survivors { passes, unassigned }
}

// Whether `repair` takes some length of the burst that the `earlier` repairs had left, or the whole
// of a burst that has no length.
spec fn takes_some_of(repair: Repair, earlier: [Repair], burst: Burst, layer: Int) -> Bool {
  opaque

  cuts = remnant.cuts_in(burst, layer, earlier)
  takes_from(repair, burst, layer)
    and if burst.span.length() == 0 {
      repair.includes(burst.span.low) and remnant.is_point_left(burst.span.low, burst, cuts)
    } else {
      any spot in repair.low..repair.high { remnant.is_spot_left(spot, burst, cuts) }
    }
}

fn finds_some_of(repair: Repair, earlier: [Repair], burst: Burst, layer: Size) -> Bool {
  claim result == takes_some_of(repair, earlier, burst, layer)

  if not repair.touches(burst.span) or not repair.applies_to(burst, layer) { return false }
  pieces = remnant.pieces_left(burst, layer, earlier)
  spec cuts = remnant.cuts_in(burst, layer, earlier)
  prove every piece in pieces {
    if repair.overlaps(piece.span) {
      remnant.is_spot_left(max(repair.low, piece.span.low), burst, cuts)
    }
  }

  pieces.any(piece => burst.span.length() == 0 or repair.overlaps(piece.span))
}

// Whether `repair` takes weld from any burst of the assembly, even a loose one.
pub spec fn takes_weld(repair: Repair, earlier: [Repair], assembly: Assembly) -> Bool {
  (any entry in assembly.all_in_order { takes_some_of(repair, earlier, entry.burst, entry.layer) })
    or any entry in assembly.unassigned { takes_some_of(repair, earlier, entry.burst, loose_layer) }
}

fn finds_weld(repair: Repair, earlier: [Repair], assembly: Assembly) -> Bool {
  claim result == takes_weld(repair, earlier, assembly)

  assembly.all_in_order.any(entry => finds_some_of(repair, earlier, entry.burst, entry.layer))
    or assembly.unassigned.any(entry => finds_some_of(repair, earlier, entry.burst, loose_layer))
}

// Whether `idle` has just the repairs that take no weld, in their order.
pub spec fn are_idle(idle: [Repair], repairs: [Repair], assembly: Assembly) -> Bool {
  idle
    == range_list(0, repairs.size)
      .filter(at => not takes_weld(repairs[at], repairs[..at], assembly))
      .map(at => repairs[at])
}

// The repairs that have nothing to remove. Takes them in the order that they take effect.
pub fn idle_repairs(assembly: Assembly, repairs: [Repair]) -> List<Repair> {
  claim are_idle(result, repairs, assembly)

  var idle = List<Repair>()
  for at, repair in repairs {
    if not finds_weld(repair, repairs[..at], assembly) { idle.push(repair) }
  }

  idle
}
