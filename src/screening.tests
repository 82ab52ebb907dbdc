import ./fixtures { delayed, weld }

fn keeps_one(kept: Burst, burst: Burst, reason: Reason) -> Screened {
  Screened { kept: [kept], unassigned: [Unassigned { burst, reason }] }
}

test "bursts from several machines are put in order of time" {
  bursts = [weld(0, 50, 0, machine: 2), weld(50, 90, 60), weld(200, 90, 60, machine: 2)]
  expect screen(bursts.reversed(), 3000, Set()) == Screened { kept: bursts }
}

test "a burst that was exported twice is used once" {
  burst = weld(0, 50)
  expect screen([burst, burst], 3000, Set()) == keeps_one(burst, burst, :duplicate)
}

test "a whole copy is preferred to a damaged one" {
  whole = weld(0, 50)
  damaged = Burst(whole.head, [])
  expect screen(each([whole, damaged], [damaged, whole]), 3000, Set())
    == keeps_one(whole, damaged, :duplicate)
}

test "copies that disagree aren't passed off as duplicates" {
  other = each(weld(0, 50, amps: 300), weld(0, 40), delayed(weld(0, 50), 1h))
  expect screen([weld(0, 50), other], 3000, Set()) == keeps_one(weld(0, 50), other, :conflicting)
}

test "of copies with different times, the fullest is used, or else the first given" {
  (early, between) = (weld(0, 50), weld(50, 90, 60))
  late = delayed(early, 1h)
  expect screen([late, between, early], 3000, Set()) == Screened {
    kept: [between, late],
    unassigned: [Unassigned { burst: early, reason: :conflicting }],
  }

  damaged = Burst(early.head, [])
  expect screen([damaged, late], 3000, Set()) == keeps_one(late, damaged, :conflicting)
}

test "unassigned bursts are listed in order of time" {
  bursts = [weld(0, 301, 0, machine: 2), weld(0, 301, 90)]
  expect screen(bursts.reversed(), 3000, Set()).unassigned.map(entry => entry.burst) == bursts
}

test "a burst that goes too far is off the seam" {
  expect screen([weld(0, 300), weld(0, 301, 90)], 3000, Set())
    == keeps_one(weld(0, 300), weld(0, 301, 90), :off_seam)
}

test "a burst is disputed if its copies name different seams, and its further copies are duplicates" {
  (burst, other) = (weld(0, 50), weld(0, 50, 60))
  elsewhere = each(weld(0, 50, seam: 8), delayed(weld(0, 50, seam: 8), 1h))
  disputed = disputed_among([burst, other, other, elsewhere])
  screened = screen([burst, other, burst], 3000, disputed)
  expect screened.kept == [other]
  expect screened.unassigned.map(entry => entry.reason) == [:two_seams, :duplicate]
}
