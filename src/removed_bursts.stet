// Takes the bursts that repairs have left nothing of out of an assembly, and lists them as removed.
import ./assembly { Assembly }
import ./burst { Burst }
import ./remaining_weld
import ./repair { Repair, is_later, takes_from }
import ./unassigned { Unassigned, loose_layer }

// The code and its claims share `loose_layer`, so this says what it has to mean.
pub proof fn only_pass_1_takes_a_loose_burst(repair: Repair, burst: Burst) {
  claim takes_from(repair, burst, loose_layer) == (repair.pass == 1 and not is_later(burst, repair))
}

// Whether repairs took all of a burst in this layer.
pub spec fn is_gone(burst: Burst, layer: Int, repairs: [Repair]) -> Bool {
  opaque

  cuts = remaining_weld.cuts_in(burst, layer, repairs)
  every at in burst.span.low..burst.span.high + 1 {
    not remaining_weld.is_spot_left(at, burst, cuts)
      and not remaining_weld.is_point_left(at, burst, cuts)
  }
}

fn has_nothing_left(burst: Burst, layer: Size, repairs: [Repair]) -> Bool {
  claim result == is_gone(burst, layer, repairs)

  pieces = remaining_weld.pieces_left(burst, layer, repairs)
  spec cuts = remaining_weld.cuts_in(burst, layer, repairs)
  prove every piece in pieces {
    remaining_weld.is_spot_left(piece.span.low, burst, cuts)
      or remaining_weld.is_point_left(piece.span.low, burst, cuts)
  }

  pieces.is_empty()
}

// Each pass's bursts that have something left, and all of the others.
pub data Survivors { passes: List<List<Burst>>, unassigned: List<Unassigned> }

// Whether each pass has just its bursts that have something left. The only passes to go are empty
// ones at the top, beyond the first `pass_count`, and any that are added to make up that count are
// empty.
pub spec fn are_passes_left(
  passes: [List<Burst>],
  assembly: Assembly,
  pass_count: Int,
  repairs: [Repair],
) -> Bool {
  pass_count <= passes.size <= max(assembly.passes.size, pass_count)
    and (every layer in assembly.passes.size..passes.size { passes[layer].size == 0 })
    and (passes.size == pass_count or passes.last() is some(top) and top.size > 0)
    and every layer, pass in assembly.passes {
      left = pass.bursts.filter(burst => not is_gone(burst, layer, repairs))
      if layer < passes.size { passes[layer] == left } else { left.size == 0 }
    }
}

// Whether a burst is listed as removed only if it's gone, and the other loose ones are as they
// were.
pub spec fn are_fairly_removed(
  unassigned: [Unassigned],
  assembly: Assembly,
  repairs: [Repair],
) -> Bool {
  unassigned.filter(entry => entry.is_loose())
      == assembly.unassigned.filter(entry => not is_gone(entry.burst, loose_layer, repairs))
    and every entry in unassigned {
      if entry.reason == :removed { was_removed(entry.burst, assembly, repairs) }
    }
}

spec fn was_removed(burst: Burst, assembly: Assembly, repairs: [Repair]) -> Bool {
  (any layer, pass in assembly.passes { pass.bursts.has(burst) and is_gone(burst, layer, repairs) })
    or any entry in assembly.unassigned {
      entry.burst == burst and is_gone(burst, loose_layer, repairs)
    }
}

// The bursts of a layer that have something left, and the others.
fn split(bursts: [Burst], layer: Size, repairs: [Repair]) -> (List<Burst>, List<Unassigned>) {
  claim result.0 == bursts.filter(burst => not is_gone(burst, layer, repairs))
  claim every entry in result.1 {
    entry.reason == :removed and bursts.has(entry.burst) and is_gone(entry.burst, layer, repairs)
  }

  claim every burst: Burst {
    result.0.count_of(burst) + result.1.count(entry => entry.burst == burst)
      == bursts.count_of(burst)
  }

  var left = List<Burst>(), removed = List<Unassigned>()
  for burst in bursts {
    if has_nothing_left(burst, layer, repairs) {
      removed.push(Unassigned { burst, reason: :removed })
    } else {
      left.push(burst)
    }
  }

  (left, removed)
}

// The result has at least the `pass_count` passes that the limits call for, even if nobody welded
// them.
pub fn survivors(assembly: Assembly, pass_count: Size, repairs: [Repair]) -> Survivors {
  proved require every entry in assembly.unassigned { entry.is_loose() }
  claim every burst: Burst {
    result.passes.sum(pass => pass.count_of(burst))
        + result.unassigned.count(entry => entry.burst == burst)
      == assembly.times_listed(burst)
  }

  claim are_passes_left(result.passes, assembly, pass_count, repairs)
  claim are_fairly_removed(result.unassigned, assembly, repairs)
  claim every entry in assembly.unassigned {
    reason = if is_gone(entry.burst, loose_layer, repairs) { :removed } else { entry.reason }
    result.unassigned.has(Unassigned { ..entry, reason })
  }

  claim every entry in result.unassigned { entry.is_loose() or entry.reason == :removed }

  var unassigned = assembly.unassigned.map(entry => {
    is_removed = has_nothing_left(entry.burst, loose_layer, repairs)
    if is_removed { Unassigned { ..entry, reason: :removed } } else { entry }
  })

  var passes = List<List<Burst>>()
  for layer, pass in assembly.passes {
    invariant passes.size == layer and every i, left in passes {
      left == assembly.passes[i].bursts.filter(burst => not is_gone(burst, i, repairs))
    }

    invariant are_fairly_removed(unassigned, assembly, repairs)
    invariant every burst: Burst {
      passes.sum(left => left.count_of(burst)) + unassigned.count(entry => entry.burst == burst)
        == assembly.passes[..layer].sum(done => done.bursts.count_of(burst))
          + assembly.unassigned.count(entry => entry.burst == burst)
    }

    (left, removed) = split(pass.bursts, layer, repairs)
    passes.push(left)
    unassigned += removed
  }

  while passes.size > pass_count and passes[passes.size - 1].is_empty() { _ = passes.pop() }
  passes.grow_to(pass_count, [])

  Survivors { passes, unassigned }
}
