// Where the arc's energy goes, as the claims state it. The code in heat.stet shares none of this.
// Energies are in microjoules.
import ./remaining_weld { Piece }
import ./span { Span }

// How much of `energy` lands at or before `point`, if it's spread evenly between `from` and `to`.
pub spec fn spread_up_to(point: Int, energy: Int, from: Int, to: Int) -> Int {
  (low, high) = (min(from, to), max(from, to))
  if point >= high { return energy }
  if point <= low { return 0 }
  energy * (point - low) / (high - low)
}

// Volts × amps × time, or the share of it that's in the piece if a repair took the rest.
pub spec fn of_sample(piece: Piece, at: Int) -> Int {
  burst = piece.burst
  sample = (burst.samples.get(at) else none) else return 0
  energy = Int(sample.centivolts) * Int(sample.deciamps) * Int(burst.head.interval_ms)
  (from, to) = (burst.known_before(at), sample.distance)
  if from == to {
    return if piece.includes(to) { energy } else { 0 }
  }

  spread_up_to(piece.span.high, energy, from, to) - spread_up_to(piece.span.low, energy, from, to)
}

pub spec fn of_piece(piece: Piece) -> Int {
  range_list(0, piece.burst.samples.size).sum(at => of_sample(piece, at))
}

// How much of a sample's energy lands beyond `after`, and no further than `through`.
pub spec fn of_sample_between(piece: Piece, at: Int, after: Int, through: Int) -> Int {
  from = min(max(piece.burst.known_before(at), piece.span.low), piece.span.high)
  to = min(max(piece.burst.known_before(at + 1), piece.span.low), piece.span.high)
  spread_up_to(through, of_sample(piece, at), from, to)
    - spread_up_to(after, of_sample(piece, at), from, to)
}

pub spec fn of_piece_between(piece: Piece, after: Int, through: Int) -> Int {
  range_list(0, piece.burst.samples.size).sum(at => of_sample_between(piece, at, after, through))
}

// Where the span before `spans[at]` ends, or a point before the seam if there's none.
pub spec fn end_before(spans: [Span], at: Int) -> Int {
  if 0 < at <= spans.size { spans[at - 1].high } else { -1 }
}

// All that the pieces put into `spans[at]`. A pause between two spans counts for the first.
pub spec fn in_span(pieces: [Piece], spans: [Span], at: Int) -> Int {
  pieces.sum(piece => of_piece_between(piece, end_before(spans, at), end_before(spans, at + 1)))
}
