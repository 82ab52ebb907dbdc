// The pieces of weld that repairs have left of a burst, or of a pass.
import ./burst { Burst }
import ./coverage { Coverage }
import ./repair { Repair, takes_from }
import ./span { Span }

// An unbroken length of a burst. Where a repair cut it, the very point at that end was removed too.
pub data Piece { burst: Burst, span: Span, is_low_cut: Bool = false, is_high_cut: Bool = false }
  where span.low < span.high or not (is_low_cut or is_high_cut)

pub fn Piece.whole(burst: Burst) -> Piece { Piece { burst, span: burst.span } }

pub fn Piece.includes(self, point: Int) -> Bool {
  (if @is_low_cut { @span.low < point } else { @span.low <= point })
    and (if @is_high_cut { point < @span.high } else { point <= @span.high })
}

// Whether any of the torch's `travel` is in the piece. A pause is a travel with no length.
pub fn Piece.keeps_some_of(self, travel: Span) -> Bool {
  if travel.low == travel.high { @includes(travel.low) } else { @span.overlap(travel) > 0 }
}

// Whether, somewhere in `span`, the piece has an end of its burst or was cut off.
fn Piece.ends_in(self, span: Span) -> Bool {
  (from, to) = (@burst.head.from, @burst.head.to)
  (@includes(from) and span.includes(from))
    or (@includes(to) and span.includes(to))
    or (@is_low_cut and span.includes(@span.low))
    or (@is_high_cut and span.includes(@span.high))
}

// Whether a missing sample belongs anywhere in `span`. It counts for all of the length between the
// known distances around it, so long as the piece has any of that.
pub spec fn Piece.lacks_samples_in(self, span: Span) -> Bool {
  any blind: Span {
    @burst.is_blind_along(blind)
      and blind.touches(span)
      and (@span.overlap(blind) > 0 or (blind.length() == 0 and @includes(blind.low)))
  }
}

pub fn Piece.blind_spans(self) -> List<Span> {
  claim every span: Span {
    @lacks_samples_in(span) == (any blind in result { blind.touches(span) })
  }

  @burst.blind_spans().filter(blind => @keeps_some_of(blind))
}

// Whether the torch crossed some length of `span` in this piece with the arc out.
pub spec fn Piece.had_arc_out_in(self, span: Span) -> Bool {
  @burst.had_arc_out_in(span.clamped_to(@span))
}

pub fn Piece.arc_out_spans(self) -> List<Span> {
  claim every span: Span {
    @had_arc_out_in(span) == (any travel in result { travel.overlap(span) > 0 })
  }

  @burst.arc_out_spans()
    .filter(travel => travel.overlap(@span) > 0)
    .map(travel => travel.clamped_to(@span))
}

// The claims go by the spec functions from here on, and the code shares none of them.
pub spec fn cuts_in(burst: Burst, layer: Int, repairs: [Repair]) -> [Repair] {
  repairs.filter(repair => takes_from(repair, burst, layer))
}

pub spec fn is_spot_left(spot: Int, burst: Burst, cuts: [Repair]) -> Bool {
  burst.span.covers(spot) and every cut in cuts { not cut.covers(spot) }
}

pub spec fn is_point_left(point: Int, burst: Burst, cuts: [Repair]) -> Bool {
  burst.span.low <= point <= burst.span.high and every cut in cuts { not cut.includes(point) }
}

// Whether the arc was struck or went out at a point that's left, or what's left was cut off there.
pub spec fn is_end(point: Int, burst: Burst, cuts: [Repair]) -> Bool {
  if is_point_left(point, burst, cuts) {
    point == burst.head.from or point == burst.head.to
  } else {
    is_spot_left(point - 1, burst, cuts) or is_spot_left(point, burst, cuts)
  }
}

// Whether the pieces are all that's left of the burst, and have none of it twice.
pub spec fn are_left_of(pieces: [Piece], burst: Burst, cuts: [Repair]) -> Bool {
  (every spot: Int {
    (any piece in pieces { piece.span.covers(spot) }) == is_spot_left(spot, burst, cuts)
  })
    and (every point: Int {
      (any piece in pieces { piece.includes(point) }) == is_point_left(point, burst, cuts)
    })
    and every j, later in pieces {
      later.burst == burst
        and burst.span.contains(later.span)
        and every i in 0..j { pieces[i].span.high < later.span.low }
    }
}

// What the repairs leave of a burst that's in this layer.
pub fn pieces_left(burst: Burst, layer: Size, repairs: [Repair]) -> List<Piece> {
  claim are_left_of(result, burst, cuts_in(burst, layer, repairs))

  cut_out(burst, repairs.filter(repair => repair.applies_to(burst, layer)))
}

// What's left of a burst without the lengths of `cuts`, whatever their times and passes.
pub fn cut_out(burst: Burst, cuts: [Repair]) -> List<Piece> {
  claim are_left_of(result, burst, cuts)

  sorted = cuts.filter(cut => cut.touches(burst.span)).sorted_by(cut => cut.low)
  prove every spot: Int {
    is_spot_left(spot, burst, sorted) == is_spot_left(spot, burst, cuts)
  }

  prove every point: Int {
    is_point_left(point, burst, sorted) == is_point_left(point, burst, cuts)
  }

  var pieces = List<Piece>(), rest = Piece.whole(burst)
  for at, cut in sorted {
    // The pieces and the rest are what the cuts so far have left.
    invariant rest.burst == burst and burst.span.low <= rest.span.low
    invariant rest.span.high == burst.span.high and not rest.is_high_cut
    invariant if rest.is_low_cut {
      any done in sorted[..at] { done.high == rest.span.low }
    } else {
      rest.span == burst.span
    }

    invariant every done in sorted[..at] { rest.is_low_cut and done.high <= rest.span.low }
    invariant every spot: Int {
      (any piece in pieces { piece.span.covers(spot) })
        == (spot < rest.span.low and is_spot_left(spot, burst, sorted))
    }

    invariant every point: Int {
      (any piece in pieces { piece.includes(point) })
        == (point < rest.span.low and is_point_left(point, burst, sorted))
    }

    invariant every j, later in pieces {
      later.burst == burst
        and burst.span.contains(later.span)
        and later.span.high < rest.span.low
        and every i in 0..j { pieces[i].span.high < later.span.low }
    }

    if cut.high < rest.span.low { continue }
    if rest.span.low < cut.low {
      pieces.push(Piece { ..rest, span: Span { ..rest.span, high: cut.low }, is_high_cut: true })
    }

    if rest.span.high <= cut.high { return pieces }
    rest = Piece { ..rest, span: Span { ..rest.span, low: cut.high }, is_low_cut: true }
  }

  pieces.push(rest)
  pieces
}

// Whether what the cuts leave of a burst has an end anywhere in `span`.
pub fn has_end_in(span: Span, burst: Burst, cuts: [Repair]) -> Bool {
  claim result == any point in span.low..span.high + 1 { is_end(point, burst, cuts) }

  pieces = cut_out(burst, cuts)
  prove every piece in pieces {
    if piece.is_low_cut { is_end(piece.span.low, burst, cuts) }
  }

  prove every piece in pieces {
    if piece.is_high_cut { is_end(piece.span.high, burst, cuts) }
  }

  prove every piece in pieces {
    (if piece.includes(burst.head.from) { is_end(burst.head.from, burst, cuts) })
      and (if piece.includes(burst.head.to) { is_end(burst.head.to, burst, cuts) })
  }

  pieces.any(piece => piece.ends_in(span))
}

// What's left of a pass. `by_burst` has the same pieces, in a list for each burst that it once had.
pub type Remains {
  pub readonly pieces: List<Piece>,
  pub readonly coverage: Coverage,
  by_burst: List<List<Piece>>,
}
  claim every spot: Int {
    @coverage.covers(spot) == (any piece in @pieces { piece.span.covers(spot) })
  }

// Whether the pieces are all that the repairs left of the bursts, and have none of it twice.
pub spec fn Remains.is_left_of(self, bursts: [Burst], layer: Int, repairs: [Repair]) -> Bool {
  @pieces == @by_burst.flat_map(pieces => pieces)
    and @by_burst.size == bursts.size
    and every at, burst in bursts {
      are_left_of(@by_burst[at], burst, cuts_in(burst, layer, repairs))
    }
}

pub fn Remains.new(bursts: [Burst], layer: Size, repairs: [Repair]) -> Remains {
  claim result.is_left_of(bursts, layer, repairs)

  by_burst = bursts.map(burst => pieces_left(burst, layer, repairs))
  pieces = by_burst.flat_map(own => own)
  coverage = Coverage.of(pieces.map(piece => piece.span))
  Remains { pieces, coverage, by_burst }
}
