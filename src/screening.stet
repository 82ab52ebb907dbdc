// Sets aside the bursts that would only make false layers: copies, and those that aren't on the
// seam.
import ./burst { Burst, Head }
import ./passes { Reason, Unassigned }

// `kept` is in order of starting time.
pub data Screened { kept: List<Burst> = [], unassigned: List<Unassigned> = [] }

fn is_same_burn(a: Burst, b: Burst) -> Bool {
  a.head.started == b.head.started
    and a.head.machine == b.head.machine
    and a.head.number == b.head.number
}

spec fn are_copies(a: Head, b: Head) -> Bool {
  (a.machine, a.number, a.started) == (b.machine, b.number, b.started)
}

// Whether `entry` was set aside for a true reason. A duplicate has nothing that a kept burst lacks.
pub spec fn is_fairly_set_aside(entry: Unassigned, kept: [Burst], furthest: Int) -> Bool {
  burst = entry.burst
  match entry.reason {
    :off_seam => burst.span.high > furthest
    :duplicate => any other in kept {
      other.head == burst.head and (burst.samples.size == 0 or other.samples == burst.samples)
    }
    :conflicting => any other in kept { are_copies(other.head, burst.head) and other != burst }
    :stray | :no_seam | :unknown_seam => false
  }
}

// Whether the bursts are in order of starting time, and none could make a false layer.
pub spec fn are_screened(kept: [Burst], furthest: Int) -> Bool {
  every j, later in kept {
    later.span.high <= furthest and every i in 0..j {
      kept[i].head.started <= later.head.started and not are_copies(kept[i].head, later.head)
    }
  }
}

spec fn is_before(a: Head, b: Head) -> Bool {
  (a.started, a.machine, a.number) < (b.started, b.machine, b.number)
}

fn objection(burst: Burst, kept: [Burst], furthest: Int) -> Reason? {
  if burst.span.high > furthest { return :off_seam }
  previous = try kept.last()
  if not is_same_burn(previous, burst) { return none }

  // A copy with no samples lost them to damage, and contradicts nothing.
  agrees =
    burst.head == previous.head and (burst.samples.is_empty() or burst.samples == previous.samples)
  if agrees { :duplicate } else { :conflicting }
}

// `furthest` is the greatest distance that still counts as being on the seam.
pub fn screen(bursts: [Burst], furthest: Int) -> Screened {
  claim every burst: Burst {
    result.kept.count_of(burst) + result.unassigned.count(entry => entry.burst == burst)
      == bursts.count_of(burst)
  }

  claim are_screened(result.kept, furthest)
  claim every entry in result.unassigned { is_fairly_set_aside(entry, result.kept, furthest) }

  // Copies end up side by side, with the fullest first.
  sorted = bursts.sorted_by(burst => {
    (burst.head.started, burst.head.machine, burst.head.number, -burst.samples.size)
  })

  var screened = Screened {}
  for at, burst in sorted {
    invariant every other: Burst {
      screened.kept.count_of(other) + screened.unassigned.count(entry => entry.burst == other)
        == sorted[..at].count_of(other)
    }

    invariant every j, later in screened.kept {
      later.span.high <= furthest
        and every i in 0..j { is_before(screened.kept[i].head, later.head) }
    }

    invariant every done in screened.kept {
      every i in at..sorted.size { not is_before(sorted[i].head, done.head) }
    }

    match objection(burst, screened.kept, furthest) {
      some(reason) => screened.unassigned.push(Unassigned { burst, reason })
      none => screened.kept.push(burst)
    }
  }

  screened
}
