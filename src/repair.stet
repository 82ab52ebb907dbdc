// A length that was gouged out of a seam, and which bursts were earlier or later than that.
import ./burst { Burst }
import ./span { Span }

// `low` to `high`, ends included, was removed from `pass` and every higher one. They're in tenths
// of a millimetre, and may be further along than any recording can reach.
pub data Repair { seam: u32, low: Int, high: Int, pass: PassNumber, time: Moment }
  where 0 <= low < high

// The root is pass 1.
pub type PassNumber = Int where it >= 1, "must be at least 1"

// Whether the repair removes the tenth of a millimetre that begins at `spot`.
pub spec fn Repair.covers(self, spot: Int) -> Bool { @low <= spot < @high }

pub spec fn Repair.includes(self, point: Int) -> Bool { @low <= point <= @high }

// Whether they share a point, even if it's only an end.
pub fn Repair.touches(self, span: Span) -> Bool { @low <= span.high and span.low <= @high }

// Whether they share some length.
pub fn Repair.overlaps(self, span: Span) -> Bool { max(@low, span.low) < min(@high, span.high) }

// Whether `burst` was struck at the repair's time or after, or was burning but had yet to reach its
// length. The claims go by this and `takes_from`, and the code below shares neither.
pub spec fn is_later(burst: Burst, repair: Repair) -> Bool {
  opaque

  (from, time) = (burst.head.from, repair.time)
  time <= burst.head.started
    or (time <= burst.ended()
      and ((from < repair.low <= burst.span.high and time <= burst.time_at(repair.low))
        or (burst.span.low <= repair.high < from and time <= burst.time_at(repair.high))))
}

// A repair takes nothing outside its length, below its pass, or from a later burst.
pub spec fn takes_from(repair: Repair, burst: Burst, layer: Int) -> Bool {
  not is_later(burst, repair) and layer + 1 >= repair.pass
}

// Whether `burst` is an earlier one. It was struck before the repair's time, and if its torch came
// to any of the repair's length, it had first done so by then.
pub inline fn Repair.comes_after(self, burst: Burst) -> Bool {
  claim result == not is_later(burst, self)

  if @time <= burst.head.started { return false }
  if burst.ended() < @time or not @touches(burst.span) { return true }
  burst.time_at(Int(burst.head.from).clamp(@low, @high)) < @time
}

// Whether the repair takes whatever `burst` has within its length. The root is layer 0.
pub fn Repair.applies_to(self, burst: Burst, layer: Size) -> Bool {
  @pass <= layer + 1 and @comes_after(burst)
}

// Whether the repair applies to `first`, and `second` is a later burst.
pub fn Repair.comes_between(self, first: Burst, layer: Size, second: Burst) -> Bool {
  @applies_to(first, layer) and not @comes_after(second)
}
