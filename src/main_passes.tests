// What the command reports about which pass each burst goes in.
import server/scenarios { CommandResult, read_file }
import ./burst { Burst, Head }
import ./fixtures { delayed, recorded, weld }
import ./main {
  limits_for, root_and_hotter_cap, run_on, two_equal_passes, two_pass_seam, with_tool,
}

test "a leader who restarts long after the follower struck is still underneath" with scenarios {
  with_tool(() => {
    leader = [weld(0, 160), weld(160, 290, 95)]

    // At a quarter of the leader's speed, this is 75 seconds along when the leader restarts.
    quick = weld(0, 290, 20, amps: 75, machine: 2)
    follower = Burst(Head { ..quick.head, interval_ms: 800 }, quick.samples.value)
    stdout = "Seam 7: complete and within limits\n\nBursts: 3 in passes, 0 unassigned\n"
    expect run_on(limits_for([7], root_and_hotter_cap), [recorded(leader), recorded([follower])])
      == CommandResult { stdout }
  })
}

test "a bead across a stutter in the cap doesn't hide the root's gap" with scenarios {
  with_tool(() => {
    root = [weld(0, 110), weld(135, 290, 70)]
    cap = [weld(0, 115, 400), weld(112, 130, 460), weld(128, 290, 530)]
    bead = weld(105, 140, 1200)
    false_start = [
      weld(0, 115, 2000, seam: 8),
      weld(112, 130, 2070, seam: 8),
      weld(105, 290, 2140, seam: 8),
    ]

    stdout = """
      Seam 7: NEEDS REVIEW
        pass 1, 110.0 to 135.0 mm: gap
        1 burst couldn't be placed in a pass
      Seam 8: complete and within limits

      Bursts: 8 in passes, 1 unassigned

      """
    rows = limits_for([7], two_equal_passes) + limits_for([8], ["0.8,1.4"])
    expect run_on(rows, [recorded(root[..] + cap + [bead] + false_start)])
      == CommandResult { exit_code: 1, stdout }
    expect read_file("reports/seam-7.txt")?.ends_with("): lies on top of a higher pass\n") == true
  })
}

// The cap stops at 128 mm just after the root's false start, and the root restarts a minute later.
fn followed_root(false_start_amps: Int, cap_amps: Int, cap_restart: Int) -> List<Burst> {
  root = [weld(0, 140), weld(128, 140, 72, false_start_amps), weld(128, 290, 135)]
  root[..] + [weld(0, 128, 50, cap_amps, 2), weld(cap_restart, 290, 200, cap_amps, 2)]
}

test "the root's false start doesn't fill a gap in the cap" with scenarios {
  with_tool(() => {
    stdout = """
      Seam 7: NEEDS REVIEW
        pass 2, 128.0 to 140.0 mm: gap

      Bursts: 5 in passes, 0 unassigned

      """
    expect run_on(two_pass_seam, [recorded(followed_root(200, 200, 140))])
      == CommandResult { exit_code: 1, stdout }
  })
}

test "the heat of the root's false start counts for the root" with scenarios {
  with_tool(() => {
    stdout = """
      Seam 7: NEEDS REVIEW
        pass 1, 96.6 to 193.3 mm: too hot at 1.249 kJ/mm

      Bursts: 5 in passes, 0 unassigned

      """
    expect run_on(limits_for([7], root_and_hotter_cap), [recorded(followed_root(700, 300, 128))])
      == CommandResult { exit_code: 1, stdout }
  })
}

test "a stutter that closes the root leaves no gap, though the cap stops near it" with scenarios {
  with_tool(() => {
    root = [weld(0, 130), weld(128, 140, 72), weld(138, 290, 135)]
    cap = [weld(0, 115, 53, machine: 2), weld(112, 290, 200, machine: 2)]
    stdout = "Seam 7: complete and within limits\n\nBursts: 5 in passes, 0 unassigned\n"
    expect run_on(two_pass_seam, [recorded(root[..] + cap)]) == CommandResult { stdout }
  })
}

test "touch-ups on the cap don't fill a gap in the root" with scenarios {
  with_tool(() => {
    root = [weld(0, 103), weld(135, 290, 66)]
    cap = [weld(0, 115, 20, machine: 2), weld(112, 290, 85, machine: 2)]
    touch_ups = [weld(103, 115, 3620), weld(115, 135, 3630)]
    stdout = """
      Seam 7: NEEDS REVIEW
        pass 1, 103.0 to 135.0 mm: gap

      Bursts: 6 in passes, 0 unassigned

      """
    expect run_on(two_pass_seam, [recorded(root[..] + cap + touch_ups)])
      == CommandResult { exit_code: 1, stdout }
  })
}

test "nor does one at the seam's end, while the cap is still burning" with scenarios {
  with_tool(() => {
    bursts = [weld(12, 290), weld(0, 290, 28, machine: 2), weld(0, 12, 75)]
    stdout = """
      Seam 7: NEEDS REVIEW
        pass 1, 0.0 to 12.0 mm: gap

      Bursts: 3 in passes, 0 unassigned

      """
    expect run_on(two_pass_seam, [recorded(bursts)]) == CommandResult { exit_code: 1, stdout }
  })
}

test "a backwards cap covers a touch-up from the millisecond it reaches the far end"
    with scenarios {
  with_tool(() => {
    // The cap comes down from 290 mm, and reaches 138 mm at 160.4 seconds.
    var bursts = List<Burst>()
    for (seam, start, past_160) in [(u32(7), 0, 400ms), (u32(8), 1000, 399ms)] {
      bursts += [weld(0, 128, start, seam: seam), weld(154, 290, start + 66, seam: seam)]
      bursts.push(weld(290, 128, start + 130, machine: 2, seam: seam))
      bursts.push(delayed(weld(154, 138, start + 160, seam: seam), past_160))
      bursts.push(weld(130, 0, start + 330, machine: 2, seam: seam))
    }

    stdout = """
      Seam 7: NEEDS REVIEW
        pass 1, 128.0 to 154.0 mm: gap
      Seam 8: NEEDS REVIEW
        pass 1, 128.0 to 138.0 mm: gap

      Bursts: 10 in passes, 0 unassigned

      """
    expect run_on(limits_for([7, 8], two_equal_passes), [recorded(bursts)])
      == CommandResult { exit_code: 1, stdout }
  })
}
