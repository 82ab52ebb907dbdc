// Checks every seam in the limits against the bursts that were recorded.
import ./burst { Burst }
import ./heat { Stretch, StretchLength }
import ./laying
import ./limits { Band, SeamLimits }
import ./passes { Pass, Unassigned }
import ./screening
import ./span { Distance, Span }

pub data Settings { restart_overlap: Distance, stretch_length: StretchLength }

// `band` is none for a pass beyond those that the limits call for.
pub type CheckedPass {
  pub readonly bursts: List<Burst>,
  pub readonly band: Band?,
  pub readonly stretches: List<Stretch>,
  pub readonly gaps: List<Span>,
}
  // A stretch with missing samples is never within limits.
  claim every stretch in @stretches {
    every burst in @bursts {
      if burst.lacks_samples_in(stretch.span) { stretch.verdict(@band) == :missing_samples }
    }
  }

// Whether the gaps are exactly the parts of the seam that none of the pass's bursts covers.
spec fn CheckedPass.has_true_gaps(self, length: Distance) -> Bool {
  every spot: Int {
    (any gap in @gaps { gap.covers(spot) })
      == (0 <= spot < length and not (any burst in @bursts { burst.span.covers(spot) }))
  }
}

fn check_pass(pass: Pass, band: Band?, length: Distance, longest: StretchLength) -> CheckedPass {
  claim result.bursts == pass.bursts and result.band == band
  claim result.has_true_gaps(length)

  // No part of the seam goes unmentioned.
  claim every spot in 0..length {
    (any gap in result.gaps { gap.covers(spot) })
      or (any stretch in result.stretches { stretch.span.covers(spot) })
  }

  CheckedPass {
    bursts: pass.bursts,
    band,
    stretches: heat.measure(pass, longest),
    gaps: pass.coverage.gaps(length),
  }
}

// The stretches that aren't known to be within limits.
pub fn CheckedPass.flagged(self) -> List<Stretch> {
  @stretches.filter(stretch => stretch.verdict(@band) != :within)
}

pub data Seam {
  number: u32,
  length: Distance,
  passes: List<CheckedPass>,
  unassigned: List<Unassigned>,
}

spec fn Seam.times_listed(self, burst: Burst) -> Int {
  @passes.sum(pass => pass.bursts.count_of(burst))
    + @unassigned.count(entry => entry.burst == burst)
}

// Whether each pass that the limits call for is checked against its own, even if nobody welded it.
spec fn Seam.is_held_to(self, allowed: SeamLimits) -> Bool {
  @passes.size >= allowed.bands.size and every layer, pass in @passes {
    pass.band == allowed.bands.get(layer) and pass.has_true_gaps(allowed.length)
  }
}

fn check_seam(number: u32, bursts: [Burst], allowed: SeamLimits, settings: Settings) -> Seam {
  claim result.number == number
  claim every burst: Burst { result.times_listed(burst) == bursts.count_of(burst) }
  claim result.is_held_to(allowed)

  overlap = settings.restart_overlap
  screened = screening.screen(bursts, allowed.length + overlap)
  var assembly = passes.assemble(laying.bottom_up(screened.kept), overlap)
  while assembly.passes.size < allowed.bands.size {
    invariant every burst: Burst {
      assembly.times_listed(burst) == screened.kept.count_of(burst)
    }

    assembly.passes.push(Pass())
  }

  var checked = List<CheckedPass>()
  for layer, pass in assembly.passes {
    invariant every burst: Burst {
      checked.sum(done => done.bursts.count_of(burst))
        == assembly.passes[..layer].sum(done => done.bursts.count_of(burst))
    }

    checked.push(
      check_pass(pass, allowed.bands.get(layer), allowed.length, settings.stretch_length)
    )
  }

  Seam {
    number,
    length: allowed.length,
    passes: checked,
    unassigned: screened.unassigned + assembly.unassigned,
  }
}

// `seamless` has the bursts that belong to none of the seams.
pub data Inspection { seams: List<Seam>, seamless: List<Unassigned> }

pub fn inspect(bursts: [Burst], allowed: Map<u32, SeamLimits>, settings: Settings) -> Inspection {
  // Each seam in the limits is checked once, and every burst belongs to exactly one pass of its own
  // seam or is listed as unassigned.
  claim result.seams.map(seam => seam.number) == allowed.keys()
  claim every seam in result.seams {
    every burst: Burst {
      seam.times_listed(burst)
        == if burst.head.seam == seam.number { bursts.count_of(burst) } else { 0 }
    }
  }

  claim result.seamless.map(entry => entry.burst)
    == bursts.filter(burst => not allowed.has(burst.head.seam))

  claim every seam in result.seams {
    allowed.get(seam.number) is some(own) and seam.is_held_to(own)
  }

  by_seam = bursts.group_by(burst => burst.head.seam)
  seams = allowed.entry_list()
    .map(entry => check_seam(entry.key, by_seam.get(entry.key) else [], entry.value, settings))
  seamless = bursts.filter(burst => not allowed.has(burst.head.seam)).map(burst => {
    Unassigned { burst, reason: if burst.head.seam == 0 { :no_seam } else { :unknown_seam } }
  })

  Inspection { seams, seamless }
}
