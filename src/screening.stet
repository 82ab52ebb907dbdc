// Sets aside the bursts that would only make false layers: copies, and those that aren't on the
// seam, or may not be.
import ./burst { Burst, BurstId, Head }
import ./unassigned { Reason, Unassigned }

// Both are in order of starting time.
pub data Screened { kept: List<Burst> = [], unassigned: List<Unassigned> = [] }

// A machine never reuses a burst's number.
pub spec fn are_copies(a: Head, b: Head) -> Bool { a.machine == b.machine and a.number == b.number }

spec fn adds_nothing_to(burst: Burst, other: Burst) -> Bool {
  other.head == burst.head and (burst.samples.size == 0 or other.samples == burst.samples)
}

spec fn disagree(a: Burst, b: Burst) -> Bool { are_copies(a.head, b.head) and a != b }

// Whether `entry` was set aside for a true reason. A duplicate has nothing that another copy lacks,
// and that one isn't a duplicate too.
pub spec fn is_fairly_set_aside(
  entry: Unassigned,
  kept: [Burst],
  aside: [Unassigned],
  furthest: Int,
) -> Bool {
  burst = entry.burst
  match entry.reason {
    :off_seam => burst.span.high > furthest
    :two_seams => true  // One seam's bursts can't show this, so `inspect` claims it.
    :duplicate => (any other in kept { adds_nothing_to(burst, other) }) or any other in aside {
      other.reason != :duplicate and adds_nothing_to(burst, other.burst)
    }
    :conflicting => (any other in kept { disagree(burst, other) }) or any other in aside {
      other.reason is :off_seam | :two_seams and disagree(burst, other.burst)
    }
    :stray | :too_low | :no_seam | :unknown_seam | :removed | :tack => false
  }
}

// Whether the bursts are in order of starting time, and none could make a false layer.
pub spec fn are_screened(kept: [Burst], furthest: Int) -> Bool {
  every j, later in kept {
    later.span.high <= furthest and every i in 0..j {
      kept[i].head.started <= later.head.started and not are_copies(kept[i].head, later.head)
    }
  }
}

// Whether no disputed burst was kept, and no other was set aside as one.
pub spec fn heeds_disputes(kept: [Burst], aside: [Unassigned], disputed: Set<BurstId>) -> Bool {
  (every burst in kept { not disputed.has(burst.head.id()) }) and every entry in aside {
    if entry.reason == :two_seams { disputed.has(entry.burst.head.id()) }
  }
}

spec fn is_before(a: Head, b: Head) -> Bool { (a.machine, a.number) < (b.machine, b.number) }

// The bursts whose copies don't all name the same seam.
pub fn disputed_among(bursts: [Burst]) -> Set<BurstId> {
  claim every burst in bursts {
    result.has(burst.head.id()) == any other in bursts {
      are_copies(other.head, burst.head) and other.head.seam != burst.head.seam
    }
  }

  var first_seams = Map<BurstId, u32>(), disputed = Set<BurstId>()
  for at, burst in bursts {
    invariant every done in bursts[..at] {
      first_seams.get(done.head.id()) is some(seam)
        and (seam == done.head.seam or disputed.has(done.head.id()))
    }

    invariant every id: BurstId {
      if first_seams.get(id) is some(seam) {
        any done in bursts[..at] { done.head.id() == id and done.head.seam == seam }
      }
    }

    invariant every id: BurstId {
      if disputed.has(id) {
        first_seams.get(id) is some(seam)
          and any done in bursts[..at] { done.head.id() == id and done.head.seam != seam }
      }
    }

    id = burst.head.id()
    if first_seams.get_or_insert(id, burst.head.seam) != burst.head.seam { disputed.add(id) }
  }

  disputed
}

// A copy with no samples lost them to damage, and contradicts nothing.
fn repeats(burst: Burst, other: Burst) -> Bool {
  burst.head == other.head and (burst.samples.is_empty() or burst.samples == other.samples)
}

// `versions` has the different copies of this burst that came before it.
fn objection(burst: Burst, versions: [Burst], furthest: Int, disputed: Set<BurstId>) -> Reason? {
  if versions.any(version => repeats(burst, version)) { return :duplicate }
  if not versions.is_empty() { return :conflicting }
  if disputed.has(burst.head.id()) { return :two_seams }
  if burst.span.high > furthest { :off_seam } else { none }
}

// `furthest` is the greatest distance that still counts as being on the seam.
pub fn screen(bursts: [Burst], furthest: Int, disputed: Set<BurstId>) -> Screened {
  claim every burst: Burst {
    result.kept.count_of(burst) + result.unassigned.count(entry => entry.burst == burst)
      == bursts.count_of(burst)
  }

  claim are_screened(result.kept, furthest)
  claim heeds_disputes(result.kept, result.unassigned, disputed)
  claim every entry in result.unassigned {
    is_fairly_set_aside(entry, result.kept, result.unassigned, furthest)
  }

  // Copies end up side by side, with the fullest first.
  sorted = bursts.sorted_by(burst => (burst.head.machine, burst.head.number, -burst.samples.size))

  var screened = Screened {}, versions = List<Burst>()
  for at, burst in sorted {
    invariant every other: Burst {
      screened.kept.count_of(other) + screened.unassigned.count(entry => entry.burst == other)
        == sorted[..at].count_of(other)
    }

    invariant every j, later in screened.kept {
      later.span.high <= furthest
        and every i in 0..j { is_before(screened.kept[i].head, later.head) }
    }

    invariant every version in versions {
      are_copies(version.head, versions[0].head)
        and (screened.kept.has(version) or any entry in screened.unassigned {
          entry.burst == version and entry.reason != :duplicate
        })
    }

    invariant if at > 0 {
      versions.size > 0 and are_copies(versions[0].head, sorted[at - 1].head)
    }

    invariant every done in screened.kept {
      at > 0 and not is_before(sorted[at - 1].head, done.head)
    }

    invariant if versions.size > 0 {
      screened.kept.has(versions[0]) or any entry in screened.unassigned {
        entry.burst == versions[0] and entry.reason is :off_seam | :two_seams
      }
    }

    invariant every entry in screened.unassigned {
      is_fairly_set_aside(entry, screened.kept, screened.unassigned, furthest)
    }

    if versions.first() is some(first) and first.head.id() != burst.head.id() { versions.clear() }
    objected = objection(burst, versions, furthest, disputed)
    if objected is not some(:duplicate) { versions.push(burst) }
    match objected {
      some(reason) => screened.unassigned.push(Unassigned { burst, reason })
      none => screened.kept.push(burst)
    }
  }

  screened.kept.sort_by(burst => burst.head.started)
  screened.unassigned.sort_by(entry => entry.burst.head.started)
  screened
}
