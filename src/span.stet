// Places and lengths along a seam.

const furthest = 0xffff_fffe  // The most that a recording can hold.

// In tenths of a millimetre.
pub type Distance = Int where 0 <= it <= furthest

// The part of a seam between two points, which may be the same point.
pub data Span { low: Distance, high: Distance } where low <= high

pub fn Span.between(a: Distance, b: Distance) -> Span { Span { low: min(a, b), high: max(a, b) } }

pub fn Span.length(self) -> Distance { @high - @low }

pub fn Span.includes(self, point: Distance) -> Bool { @low <= point <= @high }

pub fn Span.contains(self, other: Span) -> Bool { @low <= other.low and other.high <= @high }

pub fn Span.distance_to(self, point: Distance) -> Distance {
  max(max(@low - point, point - @high), 0)
}

// Whether the span includes the tenth of a millimetre that begins at `spot`.
pub spec fn Span.covers(self, spot: Int) -> Bool { @low <= spot < @high }

// Whether the spans share a point, even if it's only an end.
pub fn Span.touches(self, other: Span) -> Bool {
  claim result == (@includes(other.low) or other.includes(@low))

  @low <= other.high and other.low <= @high
}

// The length that the spans share.
pub fn Span.overlap(self, other: Span) -> Distance {
  claim result
    == if @touches(other) { @length() + other.length() - @joined(other).length() } else { 0 }

  max(min(@high, other.high) - max(@low, other.low), 0)
}

// The smallest span that includes both.
pub fn Span.joined(self, other: Span) -> Span {
  Span { low: min(@low, other.low), high: max(@high, other.high) }
}

// The part of the span that's in `bounds`, or else the nearer end of those.
pub fn Span.clamped_to(self, bounds: Span) -> Span {
  Span { low: @low.clamp(bounds.low, bounds.high), high: @high.clamp(bounds.low, bounds.high) }
}

// All the places that are within `margin` of the span.
pub fn Span.widened(self, margin: Size) -> Span {
  Span { low: max(@low - margin, 0), high: min(@high + margin, furthest) }
}

expect Span.between(10, 30).widened(20) == Span.between(0, 50)
expect Span.between(10, 30).clamped_to(Span.between(20, 50)) == Span.between(20, 30)
expect Span.between(30, 10) == Span { low: 10, high: 30 }
expect Span.between(0, 20).overlap(Span.between(15, 40)) == 5
expect Span.between(0, 20).overlap(Span.between(30, 40)) == 0
expect Span.between(0, 20).touches(Span.between(20, 20))
expect not Span.between(0, 20).touches(Span.between(21, 40))
