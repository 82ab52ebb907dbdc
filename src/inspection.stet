// Checks every seam in the limits against the bursts that were recorded.
import ./burst { Burst }
import ./coverage { Coverage }
import ./heat { Stretch, StretchLength }
import ./laying
import ./limits { Band, SeamLimits }
import ./passes { Assembly, Pass, Unassigned }
import ./screening
import ./span { Distance, Span }

pub data Settings { restart_overlap: Distance, stretch_length: StretchLength }

// `band` is none for a pass beyond those that the limits call for.
pub type CheckedPass {
  pub readonly bursts: List<Burst>,
  pub readonly band: Band?,
  pub readonly stretches: List<Stretch>,
  pub readonly gaps: List<Span>,
}
  // A stretch with missing samples is never within limits.
  claim every stretch in @stretches {
    every burst in @bursts {
      if burst.lacks_samples_in(stretch.span) { stretch.verdict(@band) == :missing_samples }
    }
  }

// Whether the gaps are exactly the parts of the seam that none of the pass's bursts covers.
spec fn CheckedPass.has_true_gaps(self, length: Distance) -> Bool {
  every spot: Int {
    (any gap in @gaps { gap.covers(spot) })
      == (0 <= spot < length and not (any burst in @bursts { burst.span.covers(spot) }))
  }
}

fn check_pass(
  pass: Pass,
  band: Band?,
  length: Distance,
  longest: StretchLength,
  in_doubt: Coverage,
) -> CheckedPass {
  claim result.bursts == pass.bursts and result.band == band
  claim result.has_true_gaps(length)
  claim every stretch in result.stretches {
    (stretch.energy is none)
      == (in_doubt.reaches(stretch.span)
        or any burst in pass.bursts { burst.lacks_samples_in(stretch.span) })
  }

  // No part of the seam goes unmentioned.
  claim every spot in 0..length {
    (any gap in result.gaps { gap.covers(spot) })
      or (any stretch in result.stretches { stretch.span.covers(spot) })
  }

  CheckedPass {
    bursts: pass.bursts,
    band,
    stretches: heat.measure(pass, longest, in_doubt),
    gaps: pass.coverage.gaps(length),
  }
}

// The stretches that aren't known to be within limits.
pub fn CheckedPass.flagged(self) -> List<Stretch> {
  @stretches.filter(stretch => stretch.verdict(@band) != :within)
}

pub data Seam {
  number: u32,
  length: Distance,
  passes: List<CheckedPass>,
  unassigned: List<Unassigned>,
}

spec fn Seam.times_listed(self, burst: Burst) -> Int {
  @passes.sum(pass => pass.bursts.count_of(burst))
    + @unassigned.count(entry => entry.burst == burst)
}

// Whether each pass that the limits call for is checked against its own, even if nobody welded it.
spec fn Seam.is_held_to(self, allowed: SeamLimits) -> Bool {
  @passes.size >= allowed.bands.size and every layer, pass in @passes {
    pass.band == allowed.bands.get(layer) and pass.has_true_gaps(allowed.length)
  }
}

// Whether a stretch is judged as missing samples exactly when a burst of its pass lacks some there,
// or one that's in no pass does, and isn't just a copy.
spec fn Seam.flags_missing_samples(self) -> Bool {
  every pass in @passes {
    every stretch in pass.stretches {
      (stretch.verdict(pass.band) == :missing_samples)
        == ((any burst in pass.bursts { burst.lacks_samples_in(stretch.span) })
          or any entry in @unassigned {
            entry.reason != :duplicate and entry.burst.lacks_samples_in(stretch.span)
          })
    }
  }
}

// Nothing says which pass an unassigned burst was part of, so its missing samples count for all.
fn lengths_in_doubt(unassigned: [Unassigned]) -> Coverage {
  claim every span: Span {
    result.reaches(span) == any entry in unassigned {
      entry.reason != :duplicate and entry.burst.lacks_samples_in(span)
    }
  }

  heat.blind_coverage(
    unassigned.filter(entry => entry.reason != :duplicate).map(entry => entry.burst)
  )
}

// The result has every pass that the limits call for, even if nobody welded it.
fn assemble_seam(bursts: [Burst], allowed: SeamLimits, overlap: Distance) -> Assembly {
  claim every burst: Burst { result.times_listed(burst) == bursts.count_of(burst) }
  claim result.passes.size >= allowed.bands.size

  screened = screening.screen(bursts, allowed.length + overlap)
  var assembly = passes.assemble(laying.bottom_up(screened.kept), overlap)
  while assembly.passes.size < allowed.bands.size {
    invariant every burst: Burst {
      assembly.times_listed(burst) == screened.kept.count_of(burst)
    }

    assembly.passes.push(Pass())
  }

  Assembly { ..assembly, unassigned: screened.unassigned + assembly.unassigned }
}

fn check_seam(number: u32, bursts: [Burst], allowed: SeamLimits, settings: Settings) -> Seam {
  claim result.number == number
  claim every burst: Burst { result.times_listed(burst) == bursts.count_of(burst) }
  claim result.is_held_to(allowed)
  claim result.flags_missing_samples()

  assembly = assemble_seam(bursts, allowed, settings.restart_overlap)
  in_doubt = lengths_in_doubt(assembly.unassigned)
  var checked = List<CheckedPass>()
  for layer, pass in assembly.passes {
    invariant every burst: Burst {
      checked.sum(done => done.bursts.count_of(burst))
        == assembly.passes[..layer].sum(done => done.bursts.count_of(burst))
    }

    checked.push(
      check_pass(pass, allowed.bands.get(layer), allowed.length, settings.stretch_length, in_doubt)
    )
  }

  Seam { number, length: allowed.length, passes: checked, unassigned: assembly.unassigned }
}

// `seamless` has the bursts that belong to none of the seams.
pub data Inspection { seams: List<Seam>, seamless: List<Unassigned> }

pub fn inspect(bursts: [Burst], allowed: Map<u32, SeamLimits>, settings: Settings) -> Inspection {
  // Each seam in the limits is checked once, and every burst belongs to exactly one pass of its own
  // seam or is listed as unassigned.
  claim result.seams.map(seam => seam.number) == allowed.keys()
  claim every seam in result.seams {
    every burst: Burst {
      seam.times_listed(burst)
        == if burst.head.seam == seam.number { bursts.count_of(burst) } else { 0 }
    }
  }

  claim result.seamless.map(entry => entry.burst)
    == bursts.filter(burst => not allowed.has(burst.head.seam))

  claim every seam in result.seams {
    allowed.get(seam.number) is some(own) and seam.is_held_to(own)
  }

  // A stretch with missing samples is never within limits.
  claim every seam in result.seams { seam.flags_missing_samples() }

  by_seam = bursts.group_by(burst => burst.head.seam)
  seams = allowed.entry_list()
    .map(entry => check_seam(entry.key, by_seam.get(entry.key) else [], entry.value, settings))
  seamless = bursts.filter(burst => not allowed.has(burst.head.seam)).map(burst => {
    Unassigned { burst, reason: if burst.head.seam == 0 { :no_seam } else { :unknown_seam } }
  })

  Inspection { seams, seamless }
}
