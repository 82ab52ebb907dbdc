// Checks every seam in the limits against the bursts that were recorded.
import ./assembly { Assembly, assemble }
import ./burst { Burst, BurstId }
import ./coverage { Coverage }
import ./heat { Stretch, StretchLength }
import ./idle_repairs
import ./layer_rules
import ./limits { Band, SeamLimits }
import ./remaining_weld { Remains }
import ./removed_bursts
import ./repair { Repair, is_later }
import ./screening
import ./span { Distance, Span }
import ./tacks
import ./unassigned { Unassigned, loose_layer }
import ./weld_order

pub data Settings {
  restart_overlap: Distance,
  stretch_length: StretchLength,
  longest_tack: Distance? = none,
}

// `band` is none for a pass beyond those that the limits call for.
pub type CheckedPass {
  pub readonly bursts: List<Burst>,
  pub readonly band: Band?,
  pub readonly stretches: List<Stretch>,
  pub readonly gaps: List<Span>,
  remains: Remains,
}
  // A stretch's energy is the volts × amps × time that's left there from the pass's bursts.
  claim heat.has_true_energies(@stretches, @remains.pieces)
  // It's divided by the length of bead that's left there.
  claim heat.has_true_beads(@stretches, @remains.pieces)
  // A stretch with missing samples is never within limits.
  claim every stretch in @stretches {
    every piece in @remains.pieces {
      if piece.lacks_samples_in(stretch.span) { stretch.verdict(@band) == :missing_samples }
    }
  }
  // Nor is one that was crossed with the arc out.
  claim every stretch in @stretches {
    every piece in @remains.pieces {
      if piece.had_arc_out_in(stretch.span) { stretch.verdict(@band) != :within }
    }
  }
  // Such a stretch, and no other, is judged as arc out, unless samples are missing from it too.
  claim every stretch in @stretches {
    (stretch.verdict(@band) == :arc_out)
      == (stretch.energy is not none
        and any piece in @remains.pieces { piece.had_arc_out_in(stretch.span) })
  }

// Whether the gaps are exactly the parts of the seam where nothing is left of the pass's bursts.
spec fn CheckedPass.has_true_gaps(self, length: Distance) -> Bool {
  every spot: Int {
    (any gap in @gaps { gap.covers(spot) })
      == (0 <= spot < length and not (any piece in @remains.pieces { piece.span.covers(spot) }))
  }
}

spec fn CheckedPass.is_divided(self, longest: StretchLength) -> Bool {
  heat.is_divided(@remains.coverage, @stretches.map(stretch => stretch.span), longest)
}

fn check_pass(
  bursts: [Burst],
  remains: Remains,
  band: Band?,
  length: Distance,
  longest: StretchLength,
  in_doubt: Coverage,
) -> CheckedPass {
  claim result.bursts == bursts and identical(result.remains, remains) and result.band == band
  claim result.has_true_gaps(length) and result.is_divided(longest)
  claim every stretch in result.stretches {
    (stretch.energy is none)
      == (in_doubt.reaches(stretch.span)
        or any piece in remains.pieces { piece.lacks_samples_in(stretch.span) })
  }

  // No part of the seam goes unmentioned.
  claim every spot in 0..length {
    (any gap in result.gaps { gap.covers(spot) })
      or (any stretch in result.stretches { stretch.span.covers(spot) })
  }

  CheckedPass {
    bursts,
    band,
    stretches: heat.measure(remains, longest, in_doubt),
    gaps: remains.coverage.gaps(length),
    remains,
  }
}

// The stretches that aren't known to be within limits.
pub fn CheckedPass.flagged(self) -> List<Stretch> {
  @stretches.filter(stretch => stretch.verdict(@band) != :within)
}

// `kept` has the bursts that weren't screened out. All but the tacks were stacked in `order`, to
// make `assembly`, which lists the tacks as unassigned.
pub data Seam {
  number: u32,
  length: Distance,
  passes: List<CheckedPass>,
  unassigned: List<Unassigned>,
  repairs: List<Repair>,
  idle_repairs: List<Repair>,  // those that had nothing to remove
  kept: ProofOnly<List<Burst>>,
  order: ProofOnly<List<Burst>>,
  assembly: ProofOnly<Assembly>,
}

spec fn Seam.times_listed(self, burst: Burst) -> Int {
  @passes.sum(pass => pass.bursts.count_of(burst))
    + @unassigned.count(entry => entry.burst == burst)
}

// Whether each pass that the limits call for is checked against its own, even if nobody welded it.
spec fn Seam.is_held_to(self, allowed: SeamLimits) -> Bool {
  @length == allowed.length
    and @passes.size >= allowed.bands.size
    and every layer, pass in @passes {
      pass.band == allowed.bands.get(layer) and pass.has_true_gaps(allowed.length)
    }
}

// Whether each burst but the tacks is in the pass that the rule gives it, and they were stacked in
// order of time, if no two burned at once.
spec fn Seam.is_layered(self, overlap: Distance, longest_tack: Distance?) -> Bool {
  opaque

  others = @kept.filter(burst => not tacks.is_tack(burst, @kept, longest_tack))
  @assembly.is_true_to(@order, overlap, @repairs)
    and (every burst: Burst { @order.count_of(burst) == others.count_of(burst) })
    and if weld_order.take_turns(others) { @order == others }
}

// Whether the bursts that are listed as tacks are just those that repairs didn't take all of, and
// the other tacks are listed as removed.
spec fn Seam.lists_tacks(self, longest: Distance?) -> Bool {
  opaque

  found = @kept.filter(burst => tacks.is_tack(burst, @kept, longest))
  (every entry in @unassigned {
    if entry.reason == :tack {
      found.has(entry.burst) and not removed_bursts.is_gone(entry.burst, loose_layer, @repairs)
    }
  })
    and every burst in found {
      any entry in @unassigned {
        entry.burst == burst
          and entry.reason
            == if removed_bursts.is_gone(burst, loose_layer, @repairs) { :removed } else { :tack }
      }
    }
}

// Whether no pass has a tack, or had one before it was repaired.
spec fn Seam.has_no_tack_in_a_pass(self, longest: Distance?) -> Bool {
  opaque

  every pass in @assembly.passes {
    every burst in pass.bursts { not tacks.is_tack(burst, @kept, longest) }
  }
}

// Whether the passes are those of the assembly, and are measured on just what the repairs left.
spec fn Seam.has_what_is_left(self, allowed: SeamLimits) -> Bool {
  removed_bursts.are_passes_left(
    @passes.map(pass => pass.bursts),
    @assembly,
    allowed.bands.size,
    @repairs,
  ) and every layer, pass in @passes { pass.remains.is_left_of(pass.bursts, layer, @repairs) }
}

// Whether the bursts that were kept are those of the assembly, and each that was set aside has a
// true reason.
spec fn Seam.is_fairly_screened(self, overlap: Distance) -> Bool {
  screening.are_screened(@kept, @length + overlap)
    and (every burst: Burst { @assembly.times_listed(burst) == @kept.count_of(burst) })
    and removed_bursts.are_fairly_removed(@unassigned, @assembly, @repairs)
    and every entry in @unassigned {
      entry.is_loose()
        or entry.reason == :removed
        or screening.is_fairly_set_aside(entry, @kept, @unassigned, @length + overlap)
    }
}

// Whether a stretch is judged as missing samples exactly when a burst of its pass lacks some there,
// or one that's in no pass does, and is neither just a copy nor removed.
spec fn Seam.flags_missing_samples(self) -> Bool {
  every pass in @passes {
    every stretch in pass.stretches {
      (stretch.verdict(pass.band) == :missing_samples)
        == ((any piece in pass.remains.pieces { piece.lacks_samples_in(stretch.span) })
          or any entry in @unassigned {
            entry.reason is not :duplicate | :removed and entry.burst.lacks_samples_in(stretch.span)
          })
    }
  }
}

// Nothing says which pass an unassigned burst was part of, so its missing samples count for all.
fn lengths_in_doubt(unassigned: [Unassigned]) -> Coverage {
  claim every span: Span {
    result.reaches(span) == any entry in unassigned {
      entry.reason is not :duplicate | :removed and entry.burst.lacks_samples_in(span)
    }
  }

  Coverage.of(
    unassigned.filter(entry => entry.reason.can_spoil).flat_map(entry => entry.burst.blind_spans())
  )
}

fn check_seam(
  number: u32,
  bursts: [Burst],
  allowed: SeamLimits,
  settings: Settings,
  disputed: Set<BurstId>,
  repairs: [Repair],
) -> Seam {
  claim result.number == number and result.repairs == repairs
  claim every burst: Burst { result.times_listed(burst) == bursts.count_of(burst) }
  claim every burst in result.kept { bursts.has(burst) }
  claim result.is_held_to(allowed) and result.has_what_is_left(allowed)
  claim idle_repairs.are_idle(result.idle_repairs, repairs, result.assembly)
  claim result.flags_missing_samples()
  claim every pass in result.passes { pass.is_divided(settings.stretch_length) }
  claim result.is_layered(settings.restart_overlap, settings.longest_tack)
  claim result.lists_tacks(settings.longest_tack)
  claim result.has_no_tack_in_a_pass(settings.longest_tack)
  claim layer_rules.has_none_too_low(
    result.assembly.all_in_order, settings.restart_overlap, repairs,
  )
  claim result.is_fairly_screened(settings.restart_overlap)
  claim screening.heeds_disputes(result.kept, result.unassigned, disputed)

  overlap = settings.restart_overlap
  screened = screening.screen(bursts, allowed.length + overlap, disputed)
  separated = tacks.separate(screened.kept, settings.longest_tack)
  order = weld_order.bottom_up(separated.others)
  assembly = assemble(order, overlap, repairs, separated.tacks)
  survivors = removed_bursts.survivors(assembly, allowed.bands.size, repairs)
  unassigned = copy screened.unassigned + copy survivors.unassigned
  prove screened.unassigned.filter(entry => entry.is_loose()).size == 0
  prove removed_bursts.are_fairly_removed(unassigned, assembly, repairs)
  in_doubt = lengths_in_doubt(unassigned)

  var checked = List<CheckedPass>()
  for layer, left in survivors.passes {
    invariant checked.size == layer
      and every i, done in checked { done.bursts == survivors.passes[i] }

    remains = Remains(left, layer, repairs)
    band = allowed.bands.get(layer)
    checked.push(check_pass(left, remains, band, allowed.length, settings.stretch_length, in_doubt))
  }

  Seam {
    number,
    length: allowed.length,
    passes: checked,
    unassigned,
    repairs,
    idle_repairs: idle_repairs.find(assembly, repairs),
    kept: proof_only(screened.kept),
    order: proof_only(order),
    assembly: proof_only(assembly),
  }
}

// Whether a copy of `burst` names another seam that's in the limits.
spec fn is_also_elsewhere(burst: Burst, bursts: [Burst], allowed: Map<u32, SeamLimits>) -> Bool {
  any other in bursts {
    allowed.has(other.head.seam)
      and other.head.seam != burst.head.seam
      and screening.are_copies(other.head, burst.head)
  }
}

// Removed weld never counts for its seam. In every pass that the limits call for, it's a gap until
// it's welded again. `inspect` claims what these two lemmas require.
pub proof fn removed_weld_is_a_gap(
  seam: Seam,
  allowed: SeamLimits,
  repair: Repair,
  layer: Size,
  spot: Int,
) {
  require seam.is_held_to(allowed), seam.has_what_is_left(allowed), seam.repairs.has(repair)
  require repair.pass - 1 <= layer < allowed.bands.size
  require repair.low <= spot < min(repair.high, allowed.length)

  spec pass = seam.passes[layer]
  claim (any gap in pass.gaps { gap.covers(spot) })
    or any burst in pass.bursts { is_later(burst, repair) and burst.span.covers(spot) }
}

// A repair takes nothing outside its length, below its pass, or from a later burst, such as one
// that hadn't yet reached it.
pub proof fn other_weld_stays(
  seam: Seam,
  allowed: SeamLimits,
  burst: Burst,
  layer: Size,
  spot: Int,
) {
  require seam.is_held_to(allowed), seam.has_what_is_left(allowed)
  require layer < seam.assembly.passes.size, seam.assembly.passes[layer].bursts.has(burst)
  require burst.span.covers(spot)
  require every repair in seam.repairs {
    spot < repair.low or spot >= repair.high or layer + 1 < repair.pass or is_later(burst, repair)
  }

  claim layer < seam.passes.size and seam.passes[layer].bursts.has(burst)
  claim every gap in seam.passes[layer].gaps { not gap.covers(spot) }

  prove remaining_weld.is_spot_left(spot, burst, remaining_weld.cuts_in(burst, layer, seam.repairs))
  prove not removed_bursts.is_gone(burst, layer, seam.repairs)
}

// A tack never fills a gap. Wherever a pass has none, one of its bursts that's no tack was welded.
// `inspect` claims what this requires too.
pub proof fn tack_fills_no_gap(
  seam: Seam,
  allowed: SeamLimits,
  longest: Distance?,
  layer: Size,
  spot: Int,
) {
  require seam.is_held_to(allowed), seam.has_what_is_left(allowed)
  require seam.has_no_tack_in_a_pass(longest), layer < seam.passes.size, 0 <= spot < allowed.length

  spec pass = seam.passes[layer]
  claim (any gap in pass.gaps { gap.covers(spot) }) or any burst in pass.bursts {
    burst.span.covers(spot) and not tacks.is_tack(burst, seam.kept, longest)
  }
}

// `seamless` has the bursts that belong to none of the seams.
pub data Inspection { seams: List<Seam>, seamless: List<Unassigned>, repairs: List<Repair> }

// Takes the repairs in the order that they take effect.
pub fn inspect(
  bursts: [Burst],
  allowed: Map<u32, SeamLimits>,
  settings: Settings,
  repairs: [Repair] = [],
) -> Inspection {
  // Each seam in the limits is checked once, and every burst belongs to exactly one pass of its own
  // seam or is listed as unassigned.
  claim result.seams.map(seam => seam.number) == allowed.keys()
  claim every seam in result.seams {
    every burst: Burst {
      seam.times_listed(burst)
        == if burst.head.seam == seam.number { bursts.count_of(burst) } else { 0 }
    }
  }

  claim result.seamless.map(entry => entry.burst)
    == bursts.filter(burst => not allowed.has(burst.head.seam))
  claim every entry in result.seamless {
    entry.reason == if entry.burst.head.seam == 0 { :no_seam } else { :unknown_seam }
  }

  claim every seam in result.seams {
    allowed.get(seam.number) is some(own) and seam.is_held_to(own)
  }

  // Each seam has its own repairs. The weld that they removed never counts, and all the rest does.
  claim result.repairs == repairs and every seam in result.seams {
    seam.repairs == repairs.filter(repair => repair.seam == seam.number)
  }

  claim every seam in result.seams {
    allowed.get(seam.number) is some(own) and seam.has_what_is_left(own)
  }

  // A repair is listed as having nothing to remove exactly when it takes no weld.
  claim every seam in result.seams {
    idle_repairs.are_idle(seam.idle_repairs, seam.repairs, seam.assembly)
  }

  // A short overlap at a restart never counts as a new layer, and a longer one always does.
  claim every seam in result.seams {
    seam.is_layered(settings.restart_overlap, settings.longest_tack)
  }

  // A tack is in no pass, and is listed as a tack unless it was removed. No other burst is.
  claim every seam in result.seams { seam.has_no_tack_in_a_pass(settings.longest_tack) }
  claim every seam in result.seams { seam.lists_tacks(settings.longest_tack) }

  // A burst that lies on a higher pass by more than a restart would never fills a gap beneath it.
  claim every seam in result.seams {
    layer_rules.has_none_too_low(seam.assembly.all_in_order, settings.restart_overlap, seam.repairs)
  }

  // No burst is left out of the passes without cause.
  claim every seam in result.seams { seam.is_fairly_screened(settings.restart_overlap) }

  claim every seam in result.seams {
    every entry in seam.unassigned {
      if entry.reason == :two_seams { is_also_elsewhere(entry.burst, bursts, allowed) }
    }
  }

  // One burn of the arc never counts for two seams.
  claim every seam in result.seams {
    every burst in seam.kept { not is_also_elsewhere(burst, bursts, allowed) }
  }

  // All that was welded is measured, and no average is taken over more than the longest stretch.
  claim every seam in result.seams {
    every pass in seam.passes { pass.is_divided(settings.stretch_length) }
  }

  // A stretch with missing samples is never within limits.
  claim every seam in result.seams { seam.flags_missing_samples() }

  disputed = screening.disputed_among(bursts.filter(burst => allowed.has(burst.head.seam)))
  by_seam = bursts.group_by(burst => burst.head.seam)
  repairs_by_seam = repairs.group_by(repair => repair.seam)
  seams = allowed.entry_list().map(
    entry => check_seam(
      entry.key,
      by_seam.get(entry.key) else [],
      entry.value,
      settings,
      disputed,
      repairs_by_seam.get(entry.key) else [],
    )
  )

  prove every seam in seams {
    every entry in seam.unassigned { seam.times_listed(entry.burst) > 0 }
  }

  prove every burst in bursts {
    if allowed.has(burst.head.seam) {
      disputed.has(burst.head.id()) == is_also_elsewhere(burst, bursts, allowed)
    }
  }

  prove every seam in seams {
    every burst in seam.kept {
      bursts.has(burst) and allowed.has(burst.head.seam) and not disputed.has(burst.head.id())
    }
  }

  seamless = bursts.filter(burst => not allowed.has(burst.head.seam)).map(burst => {
    Unassigned { burst, reason: if burst.head.seam == 0 { :no_seam } else { :unknown_seam } }
  })

  Inspection { seams, seamless, repairs }
}
