// Takes the bursts that repairs have wholly removed out of an assembly.
import ./burst { Burst }
import ./passes { Assembly, Unassigned }
import ./remnant
import ./repair { Repair }

// Whether repairs took all of a burst in this layer. An unassigned burst may be in any layer, so it
// counts as being in the lowest.
pub spec fn is_gone(burst: Burst, layer: Int, repairs: [Repair]) -> Bool {
  cuts = remnant.cuts_in(burst, layer, repairs)
  every at in burst.span.low..burst.span.high + 1 {
    not remnant.is_spot_left(at, burst, cuts) and not remnant.is_point_left(at, burst, cuts)
  }
}

fn has_nothing_left(burst: Burst, layer: Size, repairs: [Repair]) -> Bool {
  claim result == is_gone(burst, layer, repairs)

  remnant.pieces_left(burst, layer, repairs).is_empty()
}

// Each pass's bursts that have something left, and all of the others.
pub data Survivors { passes: List<List<Burst>>, unassigned: List<Unassigned> }

// Whether each pass has just its bursts that have something left. The only passes to go are empty
// ones at the top, beyond the first `pass_count`.
pub spec fn are_passes_left(
  passes: [List<Burst>],
  assembly: Assembly,
  pass_count: Int,
  repairs: [Repair],
) -> Bool {
  pass_count <= passes.size <= assembly.passes.size
    and (passes.size == pass_count or passes.last() is some(top) and top.size > 0)
    and every layer, pass in assembly.passes {
      left = pass.bursts.filter(burst => not is_gone(burst, layer, repairs))
      if layer < passes.size { passes[layer] == left } else { left.size == 0 }
    }
}

// Whether a burst is listed as removed only if it's gone, and the other unassigned ones are as they
// were.
pub spec fn are_fairly_removed(
  unassigned: [Unassigned],
  assembly: Assembly,
  repairs: [Repair],
) -> Bool {
  unassigned.filter(entry => entry.reason is :stray | :too_low)
      == assembly.unassigned.filter(entry => not is_gone(entry.burst, 0, repairs))
    and every entry in unassigned {
      if entry.reason == :removed { was_removed(entry.burst, assembly, repairs) }
    }
}

spec fn was_removed(burst: Burst, assembly: Assembly, repairs: [Repair]) -> Bool {
  (any layer, pass in assembly.passes { pass.bursts.has(burst) and is_gone(burst, layer, repairs) })
    or any entry in assembly.unassigned { entry.burst == burst and is_gone(burst, 0, repairs) }
}

// `pass_count` is how many passes the limits call for.
pub fn survivors(assembly: Assembly, pass_count: Size, repairs: [Repair]) -> Survivors {
  proved require pass_count <= assembly.passes.size
  proved require every entry in assembly.unassigned { entry.reason is :stray | :too_low }
  claim every burst: Burst {
    result.passes.sum(pass => pass.count_of(burst))
        + result.unassigned.count(entry => entry.burst == burst)
      == assembly.times_listed(burst)
  }

  claim are_passes_left(result.passes, assembly, pass_count, repairs)
  claim are_fairly_removed(result.unassigned, assembly, repairs)
  claim every entry in result.unassigned { entry.reason is :stray | :too_low | :removed }

  var passes = List<List<Burst>>(), unassigned = List<Unassigned>()
  for entry in assembly.unassigned {
    is_removed = has_nothing_left(entry.burst, 0, repairs)
    unassigned.push(if is_removed { Unassigned { ..entry, reason: :removed } } else { entry })
  }

  for layer, pass in assembly.passes {
    var left = List<Burst>()
    for burst in pass.bursts {
      if has_nothing_left(burst, layer, repairs) {
        unassigned.push(Unassigned { burst, reason: :removed })
      } else {
        left.push(burst)
      }
    }

    passes.push(left)
  }

  while passes.size > pass_count and passes[passes.size - 1].is_empty() { _ = passes.pop() }

  Survivors { passes, unassigned }
}
