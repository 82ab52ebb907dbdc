// Works out which burst lies on which. Starting times aren't enough when one welder follows
// another, since the leader may restart after the follower has struck an arc.
import ./burst { Burst }

// Even a short overlap counts, since a burst across a restart may lie on each side by only a
// little.
fn is_beneath(lower: Burst, upper: Burst) -> Bool {
  overlap = lower.span.overlap(upper.span)
  if overlap == 0 { return false }
  if lower.head.machine == upper.head.machine {
    return (lower.head.started, lower.head.number) < (upper.head.started, upper.head.number)
  }

  middle = max(lower.span.low, upper.span.low) + overlap / 2
  lower.time_at(middle) < upper.time_at(middle)
}

spec fn has_earliest_last(bursts: [Burst]) -> Bool {
  every j, earlier in bursts {
    every i in 0..j { earlier.head.started <= bursts[i].head.started }
  }
}

fn find_beneath(upper: Burst, waiting: [Burst]) -> Size? {
  claim if result is some(at) { at < waiting.size and is_beneath(waiting[at], upper) }

  // No burst is overlooked that began before `upper` ended, however long that took.
  claim if result is none and has_earliest_last(waiting) {
    every burst in waiting {
      burst.head.started > upper.ended() or not is_beneath(burst, upper)
    }
  }

  for at, burst in reverse waiting {
    if burst.head.started > upper.ended() { break }
    if is_beneath(burst, upper) { return at }
  }

  none
}

// Whether each burst began after all those before it had ended.
pub spec fn take_turns(bursts: [Burst]) -> Bool {
  every j, later in bursts {
    every i in 0..j { bursts[i].ended() < later.head.started }
  }
}

// Takes bursts in order of starting time, and holds each one back until those beneath it are out.
pub fn bottom_up(bursts: [Burst]) -> List<Burst> {
  claim every burst: Burst { result.count_of(burst) == bursts.count_of(burst) }
  claim if take_turns(bursts) { result == bursts }

  var waiting = bursts.reversed(), held = List<Burst>(), ordered = List<Burst>()
  loop {
    invariant every other: Burst {
      waiting.count_of(other) + held.count_of(other) + ordered.count_of(other)
        == bursts.count_of(other)
    }

    invariant if take_turns(bursts) { held.is_empty() and ordered + waiting.reversed() == bursts }

    burst = held.pop() else waiting.pop() else return ordered
    if find_beneath(burst, waiting) is some(at) {
      held.push(burst)
      held.push(waiting.remove(at))
    } else {
      ordered.push(burst)
    }
  }
}
