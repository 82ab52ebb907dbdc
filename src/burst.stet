// One burn of the arc, from where it was struck to where it went out.
import ./span { Distance, Span }

// What a machine records about a burst as a whole.
pub data Head {
  machine: u16,
  number: u32,
  seam: u32,  // 0 if the welder didn't enter one
  started: Moment,
  interval_ms: Interval,
  from: Distance,
  to: Distance,
}

pub type Interval = u16 where it > 0

// The mean voltage and current over one interval, and where the torch was at its end.
pub data Sample { centivolts: u16, deciamps: u16, distance: Distance }

// A sample is none if it's missing. `span` is all of the seam that the torch is known to have
// visited.
pub type Burst {
  pub readonly head: Head,
  pub readonly samples: Frozen<List<Sample?>>,
  pub readonly span: Span,
}
  claim @span.includes(@head.from) and @span.includes(@head.to)
  claim every sample in @samples.value {
    if sample is some(known) { @span.includes(known.distance) }
  }

pub fn Burst.new(head: Head, take samples: List<Sample?>) -> Burst {
  var span = Span.between(head.from, head.to)
  for sample in samples {
    if sample is some(known) {
      span = span.joined(Span.between(known.distance, known.distance))
    }
  }

  Burst { head, samples: Frozen.of(samples), span }
}

// When the last sample's interval ended.
pub fn Burst.ended(self) -> Moment {
  @head.started + Duration.from_ms(@head.interval_ms) * @samples.size
}

// The pause between two bursts, which is zero if they burned at the same time.
pub fn Burst.time_apart(self, other: Burst) -> Duration {
  max(max(@head.started - other.ended(), other.head.started - @ended()), 0s)
}
