// One burn of the arc, from where it was struck to where it went out.
import ./span { Distance, Span }

// What a machine records about a burst as a whole.
pub data Head {
  machine: u16,
  number: u32,
  seam: u32,  // 0 if the welder didn't enter one
  started: Moment,
  interval_ms: Interval,
  from: Distance,
  to: Distance,
  sample_count: u32,  // as recorded, even if the samples were then lost
}

// What all the copies of a burst have in common, whatever else they say.
pub data BurstId { machine: u16, number: u32 }

pub fn Head.id(self) -> BurstId { BurstId { machine: @machine, number: @number } }

pub type Interval = u16 where it > 0

// The mean voltage and current over one interval, and where the torch was at its end.
pub data Sample { centivolts: u16, deciamps: u16, distance: Distance }

// Where the torch is known to have been, at the end of this many samples.
data Waypoint { distance: Distance, sample_count: Size }

// How far the torch had got by the end of a block of samples.
data Progress { visited: Span, last_known: Waypoint }

const block_samples = 64

// A sample is none if it's missing. `span` is all of the seam that the torch is known to have
// visited. `progress` has an entry for each whole block, so that a search can skip to the right
// one.
pub type Burst {
  pub readonly head: Head,
  pub readonly samples: Frozen<List<Sample?>>,
  pub readonly span: Span,
  progress: Frozen<List<Progress>>,
}
  claim @span.includes(@head.from) and @span.includes(@head.to)
  claim every sample in @samples.value {
    if sample is some(known) { @span.includes(known.distance) }
  }
  // A span that was any wider would hide a gap.
  claim was_visited(@span.low, @head, @samples.value)
  claim was_visited(@span.high, @head, @samples.value)

spec fn was_visited(point: Int, head: Head, samples: [Sample?]) -> Bool {
  point == head.from
    or point == head.to
    or any sample in samples { sample is some(known) and known.distance == point }
}

pub fn Burst.new(head: Head, take samples: List<Sample?>) -> Burst {
  claim result.head == head and result.samples.value == old samples

  var visited = Span.between(head.from, head.from), progress = List<Progress>()
  var last_known = Waypoint { distance: head.from, sample_count: 0 }
  for at, sample in samples {
    if sample is some(known) {
      visited = visited.joined(Span.between(known.distance, known.distance))
      last_known = Waypoint { distance: known.distance, sample_count: at + 1 }
    }

    if (at + 1) % block_samples == 0 { progress.push(Progress { visited, last_known }) }
  }

  span = visited.joined(Span.between(head.to, head.to))
  Burst { head, samples: Frozen.of(samples), span, progress: Frozen.of(progress) }
}

// When the last sample's interval ended.
pub fn Burst.ended(self) -> Moment { @time_after(@head.sample_count) }

fn Burst.time_after(self, sample_count: Size) -> Moment {
  @head.started + Duration.from_ms(@head.interval_ms) * sample_count
}

// The pause between this burst and `other`. Another machine may be at work further along the seam,
// so all that counts of its burst is the time at the end that's nearer to this one.
pub fn Burst.time_apart(self, other: Burst) -> Duration {
  (from, to) = if other.head.machine == @head.machine {
    (other.head.started, other.ended())
  } else if @span.distance_to(other.head.from) <= @span.distance_to(other.head.to) {
    (other.head.started, other.head.started)
  } else {
    (other.ended(), other.ended())
  }

  max(max(@head.started - to, from - @ended()), 0s)
}

// In microjoules, which is what centivolts, deciamps and milliseconds multiply to.
pub fn Sample.energy(self, interval_ms: Interval) -> Size {
  Int(@centivolts) * @deciamps * interval_ms
}

// Where the torch was last known to be before sample `at`.
pub spec fn Burst.known_before(self, at: Int) -> Distance {
  if at <= 0 or at > @samples.size { return @head.from }
  @samples[at - 1]?.distance else @known_before(at - 1)
}

// Where the torch is next known to be, from sample `at` on.
spec fn Burst.known_from(self, at: Int) -> Distance {
  decreases @samples.size - at

  if at < 0 or at >= @samples.size { return @head.to }
  @samples[at]?.distance else @known_from(at + 1)
}

// Whether sample `at` is missing. One past the last sample is too, if there are none, or if they
// stop short of where the arc went out.
spec fn Burst.is_missing(self, at: Int) -> Bool {
  if 0 <= at < @samples.size {
    @samples[at] is none
  } else {
    @samples.size == 0 or @known_before(at) != @head.to
  }
}

// Whether a missing sample belongs anywhere in `span`, going by the known distances around it.
pub spec fn Burst.lacks_samples_in(self, span: Span) -> Bool {
  any at in 0..@samples.size + 1 {
    @is_missing(at) and Span.between(@known_before(at), @known_from(at)).touches(span)
  }
}

// Whether `span` is the length between the known distances around a missing sample.
pub spec fn Burst.is_blind_along(self, span: Span) -> Bool {
  any at in 0..@samples.size + 1 {
    @is_missing(at) and span == Span.between(@known_before(at), @known_from(at))
  }
}

// The parts of the seam that the torch crossed while samples were missing.
pub fn Burst.blind_spans(self) -> List<Span> {
  claim every span: Span { result.has(span) == @is_blind_along(span) }
  claim every span: Span {
    @lacks_samples_in(span) == (any blind in result { blind.touches(span) })
  }

  var spans = List<Span>(), last_known = @head.from
  for at, sample in @samples.value {
    invariant last_known == @known_before(at)
    invariant every i in 0..at {
      if @is_missing(i) {
        spans.has(Span.between(@known_before(i), @known_from(i)))
          or (@is_missing(at - 1)
            and @known_before(i) == last_known
            and @known_from(i) == @known_from(at))
      }
    }

    invariant every blind in spans {
      any i in 0..at {
        @is_missing(i) and blind == Span.between(@known_before(i), @known_from(i))
      }
    }

    known = sample else continue
    if at > 0 and @samples[at - 1] is none { spans.push(Span.between(last_known, known.distance)) }
    last_known = known.distance
  }

  // The outer `some` says that there's a last sample, and the inner one that it isn't missing.
  is_sampled_to_end = @samples.last() is some(some(_)) and last_known == @head.to
  if not is_sampled_to_end { spans.push(Span.between(last_known, @head.to)) }
  spans
}

// Whether the torch crossed some length of `span` during a sample of 0 A or 0 V.
pub spec fn Burst.had_arc_out_in(self, span: Span) -> Bool {
  any at, sample in @samples.value {
    sample is some(known)
      and (known.deciamps == 0 or known.centivolts == 0)
      and Span.between(@known_before(at), known.distance).overlap(span) > 0
  }
}

// The torch's travel during each sample of 0 A or 0 V.
pub fn Burst.arc_out_spans(self) -> List<Span> {
  claim every span: Span {
    @had_arc_out_in(span) == (any travel in result { travel.overlap(span) > 0 })
  }

  var spans = List<Span>(), from = @head.from
  for at, sample in @samples.value {
    invariant from == @known_before(at)

    known = sample else continue
    if known.deciamps == 0 or known.centivolts == 0 {
      spans.push(Span.between(from, known.distance))
    }

    from = known.distance
  }

  spans
}

// When a torch that moved steadily between two waypoints passed `point`, if it did.
fn Burst.time_of_passing(self, point: Distance, from: Waypoint, to: Waypoint) -> Moment? {
  travel = Span.between(from.distance, to.distance)
  if not travel.includes(point) { return none }
  set_off = @time_after(from.sample_count)
  if point == from.distance { return set_off }

  // Milliseconds times a distance can be too large for an Int.
  travel_ms = i128((@time_after(to.sample_count) - set_off).ms())
  set_off + Duration.from_ms(Int(travel_ms * (point - from.distance).abs() / travel.length()))
}

// When the torch first reached `point`, or when the burst ended if it never did. Where samples are
// missing, it's taken to have moved steadily.
pub fn Burst.time_at(self, point: Distance) -> Moment {
  claim if point == @head.from { result == @head.started }

  if point == @head.from { return @head.started }

  // What's been visited only grows, so the blocks that end before `point` is reached come first.
  skipped = @progress.partition_point(block => not block.visited.includes(point))
  start = Waypoint { distance: @head.from, sample_count: 0 }
  var last_known = if skipped == 0 { start } else { @progress[skipped - 1].last_known }
  for at in skipped * block_samples..@samples.size {
    known = @samples[at] else continue
    next = Waypoint { distance: known.distance, sample_count: at + 1 }
    if @time_of_passing(point, last_known, next) is some(time) { return time }
    last_known = next
  }

  end = Waypoint { distance: @head.to, sample_count: @head.sample_count }
  @time_of_passing(point, last_known, end) else @ended()
}

// The part of the seam that the torch had visited by `time`, or none if it had yet to be struck.
// Unlike `passed_before`, this counts a point that's reached in that very millisecond, so a torch
// covers a short burst that's struck just as the torch gets to its far end.
pub fn Burst.span_by(self, time: Moment) -> Span? {
  claim if @ended() <= time { result == @span }
  claim if result is some(visited) { @head.started <= time and @span.contains(visited) }

  if time < @head.started { return none }
  if @ended() <= time { return @span }

  // However the torch weaves, it first reaches the points on each side of where it was struck in
  // order of their distance. So a binary search on each side counts those that it has reached. It
  // tries the point that has `nearer` others between it and `from`.
  from = @head.from
  reached_below = (from - @span.low).partition_point(nearer => @time_at(from - nearer - 1) <= time)
  reached_above = (@span.high - from).partition_point(nearer => @time_at(from + nearer + 1) <= time)
  Span { low: from - reached_below, high: from + reached_above }
}

// Whether the torch had already been by when `later` was struck, at the place where it was struck.
// Unlike in `span_by`, getting there in that very millisecond doesn't count, so `later` is then
// taken to have come first.
pub fn Burst.passed_before(self, later: Burst) -> Bool {
  struck = later.head.started
  @ended() < struck or (@head.started < struck and @time_at(later.head.from) < struck)
}
