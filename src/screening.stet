// Sets aside the bursts that would only make false layers: copies, and those that aren't on the
// seam.
import ./burst { Burst }
import ./passes { Reason, Unassigned }

// `kept` is in order of starting time.
pub data Screened { kept: List<Burst> = [], unassigned: List<Unassigned> = [] }

fn is_same_burn(a: Burst, b: Burst) -> Bool {
  a.head.started == b.head.started
    and a.head.machine == b.head.machine
    and a.head.number == b.head.number
}

fn objection(burst: Burst, kept: [Burst], furthest: Int) -> Reason? {
  if burst.span.high > furthest { return :off_seam }
  previous = try kept.last()
  if not is_same_burn(previous, burst) { return none }

  // A copy with no samples lost them to damage, and contradicts nothing.
  agrees =
    burst.head == previous.head and (burst.samples.is_empty() or burst.samples == previous.samples)
  if agrees { :duplicate } else { :conflicting }
}

// `furthest` is the greatest distance that still counts as being on the seam.
pub fn screen(bursts: [Burst], furthest: Int) -> Screened {
  claim every burst: Burst {
    result.kept.count_of(burst) + result.unassigned.count(entry => entry.burst == burst)
      == bursts.count_of(burst)
  }

  // Copies end up side by side, with the fullest first.
  sorted = bursts.sorted_by(burst => {
    (burst.head.started, burst.head.machine, burst.head.number, -burst.samples.size)
  })

  var screened = Screened {}
  for at, burst in sorted {
    invariant every other: Burst {
      screened.kept.count_of(other) + screened.unassigned.count(entry => entry.burst == other)
        == sorted[..at].count_of(other)
    }

    match objection(burst, screened.kept, furthest) {
      some(reason) => screened.unassigned.push(Unassigned { burst, reason })
      none => screened.kept.push(burst)
    }
  }

  screened
}
