// Assembles one seam's bursts into layered passes. The long ones are stacked, the short ones join
// them, and that's done again without any that turn out to be too low.
import ./burst { Burst }
import ./layer_rules { Placed }
import ./pass { Pass, add_to_layer, lying_on_means_overlap, times_in }
import ./repair { Repair }
import ./short_bursts { layer_for_short }
import ./span { Distance }
import ./stacking { Stack, are_restarts, is_short, stack }
import ./too_low { find_too_low }
import ./unassigned { Unassigned }

// A seam's bursts, as they were welded. The order is the one in which they were laid.
pub data Assembly {
  passes: List<Pass> = [],           // the bursts by pass, starting with the root
  all_in_order: List<Placed> = [],   // the same bursts in one list, each with its layer
  long_in_order: List<Placed> = [],  // just the long ones, which make the layers
  unassigned: List<Unassigned> = [],
}

// Whether the bursts, taken in this order, each have the pass that the rule for layers gives them.
spec fn Assembly.is_made_from(self, bursts: [Burst], overlap: Distance, repairs: [Repair]) -> Bool {
  passes = @passes.map(pass => pass.bursts)
  layer_rules.is_layered(@long_in_order, overlap, repairs)
    and layer_rules.are_passes_of(passes, @long_in_order, overlap, repairs)
    and layer_rules.lists_passes(@all_in_order, passes)
    and layer_rules.keeps_order(@all_in_order, @long_in_order, bursts, overlap, repairs)
}

spec fn without(bursts: [Burst], left_out: [Burst]) -> [Burst] {
  bursts.filter(burst => not left_out.has(burst))
}

// Whether the rule for layers puts `burst` too low, with all, some or none of `others` left out.
spec fn would_be_too_low(
  burst: Burst,
  bursts: [Burst],
  others: [Burst],
  overlap: Distance,
  repairs: [Repair],
) -> Bool {
  opaque

  any left_out: List<Burst> {
    (every other in left_out { others.has(other) }) and any trial: Assembly {
      trial.is_made_from(without(bursts, left_out), overlap, repairs)
        and layer_rules.has_too_low(trial.all_in_order, burst, overlap, repairs)
    }
  }
}

// Whether each burst has the very pass that the rule gives it, unless it's a stray or would be too
// low. A tack isn't one of these bursts.
pub spec fn Assembly.is_true_to(
  self,
  bursts: [Burst],
  overlap: Distance,
  repairs: [Repair],
) -> Bool {
  too_low = @unassigned.filter(entry => entry.reason == :too_low).map(entry => entry.burst)
  @is_made_from(without(bursts, too_low), overlap, repairs) and every entry in @unassigned {
    match entry.reason {
      :stray => layer_rules.is_stray(entry.burst, @long_in_order, overlap, repairs)
      :too_low => would_be_too_low(entry.burst, bursts, too_low, overlap, repairs)
      :tack => not bursts.has(entry.burst)
      else => false
    }
  }
}

pub spec fn Assembly.times_listed(self, burst: Burst) -> Int {
  times_in(@passes, burst) + @unassigned.count(entry => entry.burst == burst)
}

// Stacks up the long bursts, and then has the short ones join them.
fn arrange(bursts: [Burst], restart_overlap: Distance, repairs: [Repair]) -> Assembly {
  claim every burst: Burst { result.times_listed(burst) == bursts.count_of(burst) }
  claim if are_restarts(bursts, restart_overlap) { result.passes.size <= 1 }
  claim result.is_made_from(bursts, restart_overlap, repairs)
  claim every entry in result.unassigned {
    entry.reason == :stray
      and layer_rules.is_stray(entry.burst, result.long_in_order, restart_overlap, repairs)
  }

  Stack { passes, long_in_order } = take stack(bursts, restart_overlap, repairs)
  var assembly = Assembly { passes, long_in_order }, next_long = 0
  spec long_bursts = assembly.long_in_order
  for at, burst in bursts {
    invariant next_long == bursts[..at].count(done => layer_rules.is_long(done, restart_overlap))

    // `all_in_order` has the bursts so far, but for the strays.
    invariant assembly.all_in_order.map(entry => entry.burst) == bursts[..at].filter(
      done => not layer_rules.is_stray(done, long_bursts, restart_overlap, repairs)
    )

    // The passes have those, and the long bursts that are still to come.
    invariant layer_rules.lists_passes(
      assembly.all_in_order + long_bursts[next_long..],
      assembly.passes.map(pass => pass.bursts),
    )
    invariant layer_rules.are_passes_of(
      assembly.passes.map(pass => pass.bursts),
      long_bursts,
      restart_overlap,
      repairs,
    )
    invariant every entry in assembly.unassigned {
      entry.reason == :stray
        and layer_rules.is_stray(entry.burst, long_bursts, restart_overlap, repairs)
    }

    invariant if are_restarts(bursts, restart_overlap) { assembly.passes.size <= 1 }
    invariant every other: Burst {
      assembly.times_listed(other)
        == if is_short(other, restart_overlap) {
          bursts[..at].count_of(other)
        } else {
          bursts.count_of(other)
        }
    }

    // These steps make the proof of what `all_in_order` holds steadier.
    spec before = assembly.all_in_order.map(entry => entry.burst)
    spec is_stray = layer_rules.is_stray(burst, long_bursts, restart_overlap, repairs)
    prove bursts[..at + 1].filter(
      done => not layer_rules.is_stray(done, long_bursts, restart_overlap, repairs)
    ) == if is_stray { before } else { before + [burst] }

    if not is_short(burst, restart_overlap) {
      prove long_bursts[next_long].burst == burst
      assembly.all_in_order.push(assembly.long_in_order[next_long])
      next_long += 1
    } else if layer_for_short(burst, assembly.long_in_order, restart_overlap, repairs)
        is some(layer) {
      spec had = assembly.passes.map(pass => pass.bursts)
      add_to_layer(edit assembly.passes, burst, layer)
      proof layer_rules.stay_passes_of(
        had,
        assembly.passes.map(pass => pass.bursts),
        Placed { burst, layer },
        long_bursts,
        restart_overlap,
        repairs,
      )
      proof layer_rules.stay_listed(
        had,
        assembly.passes.map(pass => pass.bursts),
        Placed { burst, layer },
        assembly.all_in_order,
        long_bursts[next_long..],
      )
      assembly.all_in_order.push(Placed { burst, layer })
    } else {
      assembly.unassigned.push(Unassigned { burst, reason: :stray })
    }
  }

  assembly
}

// A burst that was found too low, in this trial or an earlier one, has a true reason from then on.
proof fn stays_too_low(
  burst: Burst,
  bursts: [Burst],
  before: List<Burst>,
  after: [Burst],
  trial: Assembly,
  overlap: Distance,
  repairs: [Repair],
) {
  require every other in before { after.has(other) }
  require trial.is_made_from(without(bursts, before), overlap, repairs)
  require would_be_too_low(burst, bursts, before, overlap, repairs)
    or layer_rules.has_too_low(trial.all_in_order, burst, overlap, repairs)
  claim would_be_too_low(burst, bursts, after, overlap, repairs)
}

// Lists the bursts that are in no pass, so that each can still be told by its reason.
fn list_loose(strays: [Unassigned], too_low: [Burst], tacks: [Burst]) -> List<Unassigned> {
  proved require every entry in strays { entry.reason == :stray }
  claim result.filter(entry => entry.reason == :too_low).map(entry => entry.burst) == too_low
  claim every burst in tacks { result.has(Unassigned { burst, reason: :tack }) }
  claim every entry in result {
    match entry.reason {
      :too_low => too_low.has(entry.burst)
      :tack => tacks.has(entry.burst)
      else => strays.has(entry)
    }
  }

  claim every burst: Burst {
    result.count(entry => entry.burst == burst)
      == strays.count(entry => entry.burst == burst)
        + too_low.count_of(burst)
        + tacks.count_of(burst)
  }

  strays
    + too_low.map(burst => Unassigned { burst, reason: :too_low })
    + tacks.map(burst => Unassigned { burst, reason: :tack })
}

// Takes the bursts in the order that they were laid. One that's too low can have no part in where
// the others go, so they're arranged again without it. Removed weld has no part in where later ones
// go, but the passes still hold it. Tacks have no part in where any burst goes.
pub fn assemble(
  bursts: [Burst],
  restart_overlap: Distance,
  repairs: [Repair] = [],
  tacks: [Burst] = [],
) -> Assembly {
  proved require every burst in tacks { not bursts.has(burst) }

  // Every burst belongs to exactly one pass or is listed as unassigned.
  claim every burst: Burst {
    result.times_listed(burst) == bursts.count_of(burst) + tacks.count_of(burst)
  }

  // A tack is in no pass, and is listed as one. No other burst is.
  claim every pass in result.passes {
    every burst in pass.bursts { bursts.has(burst) }
  }

  claim every burst in tacks { result.unassigned.has(Unassigned { burst, reason: :tack }) }
  claim every entry in result.unassigned {
    if entry.reason == :tack { tacks.has(entry.burst) }
  }

  // A short overlap at a restart never counts as a new layer.
  claim if are_restarts(bursts, restart_overlap) { result.passes.size <= 1 }

  // A burst that lies on a higher pass never fills a gap beneath it.
  claim layer_rules.has_none_too_low(result.all_in_order, restart_overlap, repairs)
  claim result.is_true_to(bursts, restart_overlap, repairs)

  var too_low = List<Burst>()
  loop {
    invariant every burst in too_low {
      too_low.count_of(burst) == bursts.count_of(burst)
        and would_be_too_low(burst, bursts, too_low, restart_overlap, repairs)
    }

    rest = bursts.filter(burst => not too_low.has(burst))
    assembly = arrange(rest, restart_overlap, repairs)
    found = find_too_low(assembly.all_in_order, restart_overlap, repairs)
    if found.is_empty() {
      return Assembly { ..assembly, unassigned: list_loose(assembly.unassigned, too_low, tacks) }
    }

    spec before = too_low
    too_low += rest.filter(burst => found.has(burst))
    prove every burst in too_low {
      would_be_too_low(burst, bursts, too_low, restart_overlap, repairs)
    } by {
      stays_too_low(burst, bursts, before, too_low, assembly, restart_overlap, repairs)
    }
  }
}

// Each pass after the root has a burst that overlaps the pass below by more than a restart would.
// `assemble` claims what this requires.
pub proof fn each_pass_lies_on_the_last(
  assembly: Assembly,
  bursts: [Burst],
  overlap: Distance,
  repairs: [Repair],
  layer: Size,
) {
  require assembly.is_true_to(bursts, overlap, repairs), 0 < layer < assembly.passes.size
  claim any burst in assembly.passes[layer].bursts {
    assembly.passes[layer - 1].lies_under(burst.span, overlap)
  }

  spec (long_bursts, below) = (assembly.long_in_order, layer - 1)
  prove assembly.passes[layer].bursts.has(assembly.passes[layer].bursts[0])
  prove any entry in long_bursts { entry.layer == layer }
  prove every at, entry in long_bursts {
    if entry.layer == layer { assembly.passes[below].lies_under(entry.burst.span, overlap) }
  } by {
    lying_on_means_overlap(
      assembly.passes[below],
      entry.burst,
      long_bursts[..at],
      below,
      overlap,
      repairs,
    )
  }
}
