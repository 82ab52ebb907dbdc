// The parts of a seam that some spans cover, and the gaps that they leave.
import ./span { Distance, Span }

// A run is an unbroken covered length.
pub type Coverage { pub readonly runs: List<Span> }
  claim every j in 0..@runs.size {
    every i in 0..j { @runs[i].high < @runs[j].low }
  }

pub fn Coverage.new() -> Coverage { Coverage { runs: [] } }

pub spec fn Coverage.covers(self, spot: Int) -> Bool {
  any run in @runs { run.covers(spot) }
}

pub spec fn Coverage.reaches(self, span: Span) -> Bool {
  any run in @runs { run.touches(span) }
}

// The position of the first run that doesn't end before `point`.
fn Coverage.first_reaching(self, point: Distance) -> Size {
  claim result <= @runs.size
  claim every i in 0..@runs.size { (i < result) == (@runs[i].high < point) }

  @runs.partition_point(run => run.high < point)
}

// The position of the first run that begins after `point`.
fn Coverage.first_beyond(self, point: Distance) -> Size {
  claim result <= @runs.size
  claim every i in 0..@runs.size { (i < result) == (@runs[i].low <= point) }

  @runs.partition_point(run => run.low <= point)
}

pub fn Coverage.touches(self, span: Span) -> Bool {
  claim result == @reaches(span)

  @runs.get(@first_reaching(span.low)) is some(run) and run.touches(span)
}

// Whether all of `span` is covered. One with no length only has to be touched.
pub fn Coverage.contains(self, span: Span) -> Bool {
  claim result
    == if span.low == span.high {
      @reaches(span)
    } else {
      every spot in span.low..span.high { @covers(spot) }
    }

  // The spot after a run is never covered, so an unbroken length is all in one run.
  prove every run in @runs { not @covers(run.high) }

  @runs.any(run => run.contains(span))
}

pub fn Coverage.add(edit self, span: Span) {
  claim every spot: Int {
    @covers(spot) == ((old self).covers(spot) or span.covers(spot))
  }

  claim every other: Span {
    @reaches(other) == ((old self).reaches(other) or span.touches(other))
  }

  // Runs only grow, and no further than `span` takes them.
  claim every was in old @runs {
    any run in @runs { run.low <= was.low and was.high <= run.high }
  }

  claim every run in @runs {
    run.low == span.low or any was in old @runs { run.low == was.low }
  }

  claim every run in @runs {
    run.high == span.high or any was in old @runs { run.high == was.high }
  }

  first = @first_reaching(span.low)
  end = @first_beyond(span.high)
  merged = if first < end { span.joined(@runs[first]).joined(@runs[end - 1]) } else { span }
  @runs.remove_range(first, end)
  @runs.insert(first, merged)
}

pub fn Coverage.of(spans: [Span]) -> Coverage {
  claim every spot: Int {
    result.covers(spot) == (any span in spans { span.covers(spot) })
  }

  claim every other: Span {
    result.reaches(other) == (any span in spans { span.touches(other) })
  }

  // In this order, each span is added at the end, and no run has to move to make room for it.
  sorted = spans.sorted_by(span => span.low)
  var coverage = Coverage()
  for next in sorted { coverage.add(next) }

  coverage
}

// What's left uncovered of a seam of this length.
pub fn Coverage.gaps(self, length: Distance) -> List<Span> {
  claim every spot: Int {
    (any gap in result { gap.covers(spot) }) == (0 <= spot < length and not @covers(spot))
  }

  var gaps = List<Span>()
  for i in 0..@runs.size + 1 {
    invariant every spot: Int {
      (any gap in gaps { gap.covers(spot) })
        == (0 <= spot < length
          and not @covers(spot)
          and i > 0
          and (i > @runs.size or spot < @runs[i - 1].high))
    }

    low = if i == 0 { 0 } else { @runs[i - 1].high }
    high = if i == @runs.size { length } else { min(@runs[i].low, length) }
    if low < high { gaps.push(Span { low, high }) }
  }

  gaps
}
