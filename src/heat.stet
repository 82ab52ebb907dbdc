// Divides a pass into stretches, and adds up the energy that went into each.
import ./arc_energy { end_before, spread_up_to }
import ./coverage { Coverage }
import ./limits { Band }
import ./remaining_weld { Piece, Remains }
import ./span { Distance, Span }

pub type StretchLength = Distance where it > 0

// `bead` is the length of weld that was laid in the stretch, which is more than its own where
// bursts overlap. `energy` is in microjoules, and is none if any samples are missing.
pub data Stretch { span: Span, bead: Size, energy: i128?, had_arc_out: Bool = false }

pub table Verdict | description: Str {
  within          | "within limits"
  too_cold        | "too cold"
  too_hot         | "too hot"
  missing_samples | "missing samples"
  arc_out         | "arc out"
  no_travel       | "no travel"
  no_limits       | "no limits"
}

// 1 J/mm is this many microjoules in each tenth of a millimetre.
const energy_per_heat_unit = 100_000

// min <= joules / millimetres of bead <= max, multiplied out. A limit's units are J/mm.
spec fn Stretch.is_within(self, band: Band) -> Bool {
  microjoules = @energy else return false
  tenths = @bead
  tenths > 0
    and not @had_arc_out
    and band.min.units * tenths * 1_000_000 <= microjoules * 10
    and microjoules * 10 <= band.max.units * tenths * 1_000_000
}

// Rounds down for the minimum and up for the maximum, so that rounding can't bring a stretch within
// limits.
pub fn Stretch.verdict(self, band: Band?) -> Verdict {
  claim (result == :within) == (band is some(allowed) and @is_within(allowed))

  if @energy is none { return :missing_samples }
  if @had_arc_out { return :arc_out }
  (some(least), some(most)) = (@heat_input(:floor), @heat_input(:ceiling)) else return :no_travel
  allowed = band else return :no_limits
  if least < allowed.min.units { return :too_cold }
  if most > allowed.max.units { return :too_hot }
  :within
}

// In J/mm. It's none if samples are missing, if the arc was out, or if the torch didn't move.
pub fn Stretch.heat_input(self, rounding: Round) -> i128? {
  if @had_arc_out { return none }
  (try @energy).div_round(i128(@bead) * energy_per_heat_unit, rounding)
}

spec fn are_in_order(spans: [Span]) -> Bool {
  every j, later in spans {
    every i in 0..j { spans[i].high <= later.low }
  }
}

// The fewest stretches that `run` can be cut into.
spec fn fewest_stretches(run: Span, longest: StretchLength) -> Int {
  max((run.high - run.low + longest - 1) / longest, 1)
}

// Whether the spans cover just what was welded, in order, and are as few as `longest` allows.
pub spec fn is_divided(welded: Coverage, spans: [Span], longest: StretchLength) -> Bool {
  (every spot: Int {
    welded.covers(spot) == any span in spans { span.covers(spot) }
  })
    and (every span in spans { span.length() <= longest })
    and are_in_order(spans)
    and spans.size == welded.runs.sum(run => fewest_stretches(run, longest))
}

// Cuts a run into the fewest equal stretches that are short enough. A fixed grid would leave
// slivers at the ends, where a moment's pause looks like an enormous heat input.
fn divide(run: Span, longest: StretchLength) -> List<Span> {
  claim every part in result { part.length() <= longest }
  claim every spot: Int {
    run.covers(spot) == (any part in result { part.covers(spot) })
  }

  claim result.size == fewest_stretches(run, longest) and are_in_order(result)
  claim every part in result { run.low <= part.low and part.high <= run.high }

  var parts = List<Span>(), rest = run
  while rest.length() > longest {
    invariant parts.size + fewest_stretches(rest, longest) == fewest_stretches(run, longest)

    cut = rest.low + rest.length() / rest.length().ceil_div(longest)
    parts.push(Span { low: rest.low, high: cut })
    rest = Span { low: cut, high: rest.high }
  }

  parts.push(rest)
  parts
}

fn divide_all(welded: Coverage, longest: StretchLength) -> List<Span> {
  claim is_divided(welded, result, longest)

  var spans = List<Span>()
  for at, run in welded.runs {
    invariant every span in spans {
      span.length() <= longest and at > 0 and span.high <= welded.runs[at - 1].high
    }

    spans += divide(run, longest)
  }

  spans
}

// The part of `energy` that falls in `span`, if it's spread evenly along `travel`. Rounding the
// running total, and not each part, makes the parts add up.
fn share(energy: Size, travel: Span, span: Span) -> i128 {
  proved require travel.length() > 0 and span.touches(travel)
  claim result
    == spread_up_to(span.high, energy, travel.low, travel.high)
      - spread_up_to(span.low, energy, travel.low, travel.high)

  before = max(span.low, travel.low) - travel.low
  through = before + span.overlap(travel)
  i128(energy) * through / travel.length() - i128(energy) * before / travel.length()
}

spec fn cover_all(spans: [Span], travel: Span) -> Bool {
  every spot: Int {
    if travel.covers(spot) {
      any span in spans { span.covers(spot) }
    }
  }
}

// How much of `energy` lands in the spans before `at`.
spec fn spread_before(spans: [Span], at: Int, travel: Span, energy: Int) -> Int {
  spread_up_to(end_before(spans, at), energy, travel.low, travel.high)
}

// None of the energy lands between two spans, since the torch didn't travel there.
proof fn none_between(spans: [Span], at: Int, travel: Span, energy: Size) {
  require are_in_order(spans), cover_all(spans, travel), 0 <= at < spans.size, travel.length() > 0
  claim spread_up_to(spans[at].low, energy, travel.low, travel.high)
    == spread_before(spans, at, travel, energy)

  spec spot = max(end_before(spans, at), travel.low)

  prove if spot < spans[at].low { not travel.covers(spot) }
}

// Adds one sample's energy to the stretches that the torch crossed.
fn deposit(edit energies: List<i128>, spans: [Span], travel: Span, energy: Size) {
  proved require energies.size == spans.size and are_in_order(spans) and cover_all(spans, travel)
  claim energies.size == spans.size and energies.sum() == (old energies).sum() + energy
  claim every i in 0..spans.size {
    energies[i]
      == (old energies)[i]
        + spread_before(spans, i + 1, travel, energy)
        - spread_before(spans, i, travel, energy)
  }

  var at = spans.partition_point(span => span.high < travel.low)
  if travel.high <= spans[at].high {
    energies[at] += energy
    return
  }

  while at < spans.size and spans[at].low < travel.high {
    invariant energies.sum() == (old energies).sum() + spread_before(spans, at, travel, energy)

    proof none_between(spans, at, travel, energy)
    energies[at] += share(energy, travel, spans[at])
    at += 1
  }

  // The travel's last spot is in a span that's been done, so no energy is left over.
  prove travel.covers(travel.high - 1)
  prove end_before(spans, at) >= travel.high
}

fn deposit_piece(edit energies: List<i128>, spans: [Span], piece: Piece) {
  proved require energies.size == spans.size
    and are_in_order(spans)
    and cover_all(spans, piece.span)
  claim energies.size == spans.size
    and energies.sum() == (old energies).sum() + arc_energy.of_piece(piece)
  claim every i in 0..spans.size {
    energies[i]
      == (old energies)[i]
        + arc_energy.of_piece_between(piece, end_before(spans, i), end_before(spans, i + 1))
  }

  var from = piece.burst.head.from
  for at, sample in piece.burst.samples.value {
    invariant from == piece.burst.known_before(at)
    invariant energies.size == spans.size
    invariant energies.sum()
      == (old energies).sum() + range_list(0, at).sum(done => arc_energy.of_sample(piece, done))
    invariant every i in 0..spans.size {
      energies[i]
        == (old energies)[i] + range_list(0, at).sum(
          done => arc_energy.of_sample_between(
            piece,
            done,
            end_before(spans, i),
            end_before(spans, i + 1),
          )
        )
    }

    known = sample else continue
    var travel = Span.between(from, known.distance)
    var energy = known.energy(piece.burst.head.interval_ms)
    from = known.distance
    if travel.low <= piece.span.low or piece.span.high <= travel.high {
      if not piece.keeps_some_of(travel) { continue }
      if travel.length() > 0 { energy = Size(share(energy, travel, piece.span)) }
      travel = travel.clamped_to(piece.span)
    }

    deposit(edit energies, spans, travel, energy)
  }
}

fn energies_in(spans: [Span], pieces: [Piece]) -> List<i128> {
  proved require are_in_order(spans) and every piece in pieces { cover_all(spans, piece.span) }
  claim result.size == spans.size
    and result.sum() == pieces.sum(piece => arc_energy.of_piece(piece))
  claim every i in 0..spans.size { result[i] == arc_energy.in_span(pieces, spans, i) }

  var energies = List.filled(spans.size, i128(0))
  for at, piece in pieces {
    // Each span has just what the pieces so far put there.
    invariant every i in 0..spans.size { energies[i] == arc_energy.in_span(pieces[..at], spans, i) }

    deposit_piece(edit energies, spans, piece)
  }

  energies
}

// Whether each stretch that has an energy has all that the pieces put there and no more, and, if
// they all have one, none was lost.
pub spec fn has_true_energies(stretches: [Stretch], pieces: [Piece]) -> Bool {
  spans = stretches.map(stretch => stretch.span)
  (every at, stretch in stretches {
    if stretch.energy is some(energy) { energy == arc_energy.in_span(pieces, spans, at) }
  })
    and if every stretch in stretches { stretch.energy is not none } {
      stretches.sum(stretch => stretch.energy else 0)
        == pieces.sum(piece => arc_energy.of_piece(piece))
    }
}

// The length of `parts` that's in each span, where each part counts by itself.
fn lengths_in(spans: [Span], parts: [Span]) -> List<Size> {
  proved require are_in_order(spans)
  claim result.size == spans.size
  claim every i in 0..spans.size { result[i] == parts.sum(part => part.overlap(spans[i])) }

  var lengths = List.filled(spans.size, Size(0))
  for part in parts { add_length(edit lengths, spans, part) }

  lengths
}

fn add_length(edit lengths: List<Size>, spans: [Span], part: Span) {
  proved require lengths.size == spans.size and are_in_order(spans)
  claim lengths.size == spans.size
  claim every i in 0..spans.size { lengths[i] == (old lengths)[i] + part.overlap(spans[i]) }

  var at = spans.partition_point(span => span.high < part.low)
  while at < spans.size and spans[at].low < part.high {
    lengths[at] += part.overlap(spans[at])
    at += 1
  }
}

// Whether each piece counts the part of each stretch that it covers, once, however it weaves.
pub spec fn has_true_beads(stretches: [Stretch], pieces: [Piece]) -> Bool {
  every stretch in stretches {
    stretch.bead == pieces.sum(piece => piece.span.overlap(stretch.span))
  }
}

// Whether the torch crossed some length of each span with the arc out.
fn arc_out_in(spans: [Span], pieces: [Piece]) -> List<Bool> {
  proved require are_in_order(spans)
  claim result.size == spans.size
  claim every i in 0..spans.size {
    result[i] == any piece in pieces { piece.had_arc_out_in(spans[i]) }
  }

  lengths_in(spans, pieces.flat_map(piece => piece.arc_out_spans())).map(length => length > 0)
}

// `in_doubt` is where samples are missing from bursts that are in no pass, and may be this one's.
pub fn measure(pass: Remains, longest: StretchLength, in_doubt: Coverage) -> List<Stretch> {
  claim every stretch in result {
    (stretch.energy is none)
      == (in_doubt.reaches(stretch.span)
        or any piece in pass.pieces { piece.lacks_samples_in(stretch.span) })
  }

  claim every stretch in result {
    stretch.had_arc_out == any piece in pass.pieces { piece.had_arc_out_in(stretch.span) }
  }

  // All that was welded is measured, and no average is taken over more than `longest`.
  claim is_divided(pass.coverage, result.map(stretch => stretch.span), longest)
  claim has_true_energies(result, pass.pieces) and has_true_beads(result, pass.pieces)

  spans = divide_all(pass.coverage, longest)
  energies = energies_in(spans, pass.pieces)
  beads = lengths_in(spans, pass.pieces.map(piece => piece.span))
  arc_out = arc_out_in(spans, pass.pieces)
  blind = Coverage.of(pass.pieces.flat_map(piece => piece.blind_spans()))
  stretches = List.filled_by(spans.size, i => {
    lacks_samples = blind.touches(spans[i]) or in_doubt.touches(spans[i])
    Stretch {
      span: spans[i],
      bead: beads[i],
      energy: if lacks_samples { none } else { energies[i] },
      had_arc_out: arc_out[i],
    }
  })

  // If no samples are missing, no energy was left out, so the stretches have the same total.
  prove if every stretch in stretches { stretch.energy is not none } {
    stretches.map(stretch => stretch.energy else 0) == energies
  }

  stretches
}
