// Where the arc's energy goes, as the claims state it. The code in heat.stet shares none of this.
// Energies are in microjoules.
import ./burst { Burst }
import ./span { Span }

// How much of `energy` lands at or before `point`, if it's spread evenly between `from` and `to`.
pub spec fn spread_up_to(point: Int, energy: Int, from: Int, to: Int) -> Int {
  (low, high) = (min(from, to), max(from, to))
  if point >= high { return energy }
  if point <= low { return 0 }
  energy * (point - low) / (high - low)
}

// Volts × amps × time.
pub spec fn of_sample(burst: Burst, at: Int) -> Int {
  sample = (burst.samples.get(at) else none) else return 0
  Int(sample.centivolts) * Int(sample.deciamps) * Int(burst.head.interval_ms)
}

pub spec fn of_burst(burst: Burst) -> Int {
  range_list(0, burst.samples.size).sum(at => of_sample(burst, at))
}

// How much of a sample's energy lands beyond `after`, and no further than `through`.
pub spec fn of_sample_between(burst: Burst, at: Int, after: Int, through: Int) -> Int {
  (from, to) = (burst.known_before(at), burst.known_before(at + 1))
  spread_up_to(through, of_sample(burst, at), from, to)
    - spread_up_to(after, of_sample(burst, at), from, to)
}

pub spec fn of_burst_between(burst: Burst, after: Int, through: Int) -> Int {
  range_list(0, burst.samples.size).sum(at => of_sample_between(burst, at, after, through))
}

// Where the span before `spans[at]` ends, or a point before the seam if there's none.
pub spec fn end_before(spans: [Span], at: Int) -> Int {
  if 0 < at <= spans.size { spans[at - 1].high } else { -1 }
}

// All that the bursts put into `spans[at]`. A pause between two spans counts for the first.
pub spec fn in_span(bursts: [Burst], spans: [Span], at: Int) -> Int {
  bursts.sum(burst => of_burst_between(burst, end_before(spans, at), end_before(spans, at + 1)))
}
