// What the command reports about tacks.
import server/scenarios { CommandResult, read_file }
import ./burst { Burst }
import ./fixtures { recorded, weld }
import ./main { limits_for, run_on, two_equal_passes, two_pass_seam, with_tool }

// The middle tack is too hot for a root.
fn tacked_seam() -> List<Burst> {
  tacks = [weld(0, 30), weld(130, 160, 200, amps: 400), weld(290, 260, 400)]
  tacks[..] + [weld(0, 290, 2000), weld(0, 290, 3000)]
}

test "a sound seam with tacks is complete, and its report lists them" with scenarios {
  with_tool(() => {
    stdout = "Seam 7: complete and within limits\n\nBursts: 2 in passes, 3 unassigned\n"
    expect run_on(two_pass_seam, [recorded(tacked_seam())], options: "--tack 30")
      == CommandResult { stdout }

    text = read_file("reports/seam-7.txt") else panic("the report was saved")
    expect text.contains(" stretches up to 100.0 mm, tacks up to 30.0 mm\n\nPass 1 ")
    expect text.ends_with("""
      Unassigned bursts
        machine 1 burst 0 (seam 7, 0.0 to 30.0 mm, 2027-01-08T08:00:00.000Z): a tack weld
        machine 1 burst 200 (seam 7, 130.0 to 160.0 mm, 2027-01-08T08:03:20.000Z): a tack weld
        machine 1 burst 400 (seam 7, 260.0 to 290.0 mm, 2027-01-08T08:06:40.000Z): a tack weld

      """)
  })
}

test "without the option, or if they're longer than it, tacks are the root" with scenarios {
  option = each("", "--tack 29.9")
  with_tool(() => {
    stdout = """
      Seam 7: NEEDS REVIEW
        pass 1, 30.0 to 130.0 mm: gap
        pass 1, 160.0 to 260.0 mm: gap
        pass 1, 130.0 to 160.0 mm: too hot at 2.000 kJ/mm
        pass 3, 0.0 to 96.6 mm: no limits at 1.000 kJ/mm
        pass 3, 96.6 to 193.3 mm: no limits at 1.000 kJ/mm
        pass 3, 193.3 to 290.0 mm: no limits at 1.000 kJ/mm

      Bursts: 5 in passes, 0 unassigned

      """
    expect run_on(two_pass_seam, [recorded(tacked_seam())], options: option)
      == CommandResult { exit_code: 1, stdout }
  })
}

test "the longest tack takes the same values as the longest stretch" with scenarios {
  value = each("0", "-1", "0.05", "429496729.5", "long")
  with_tool(() => {
    refused = run_on(two_pass_seam, [recorded(tacked_seam())], options: "--stretch {value}")
    stderr = refused.stderr.replace("--stretch", "--tack")
    expect stderr.contains("--tack")
    expect run_on(two_pass_seam, [recorded(tacked_seam())], options: "--tack {value}")
      == CommandResult { exit_code: 2, stderr }
    expect read_file("reports/summary.txt") is none
  })
}

test "a root that stops either side of a tack has a gap" with scenarios {
  with_tool(() => {
    bursts = [weld(130, 160), weld(0, 135, 2000), weld(155, 290, 2400), weld(0, 290, 3000)]
    stdout = """
      Seam 7: NEEDS REVIEW
        pass 1, 135.0 to 155.0 mm: gap

      Bursts: 3 in passes, 1 unassigned

      """
    expect run_on(two_pass_seam, [recorded(bursts)], options: "--tack 50")
      == CommandResult { exit_code: 1, stdout }
  })
}

test "a tack can be shorter than a restart, and a short burst in the root is none" with scenarios {
  with_tool(() => {
    root = [weld(0, 130, 2000), weld(128, 160, 2400), weld(156, 290, 2800)]
    bursts = [weld(52, 82), weld(207, 217, 200)][..] + root + [weld(0, 290, 4000)]
    stdout = "Seam 7: complete and within limits\n\nBursts: 4 in passes, 2 unassigned\n"
    expect run_on(two_pass_seam, [recorded(bursts)], options: "--tack 50")
      == CommandResult { stdout }
  })
}

test "each seam has its own tacks, and one with no longer burst has none" with scenarios {
  with_tool(() => {
    bursts = [
      weld(0, 290),
      weld(130, 160, 600, seam: 8),
      weld(0, 290, 1000),
      weld(0, 290, 2000, seam: 8),
      weld(0, 290, 3000, seam: 8),
      weld(0, 35, 4000, seam: 9),
      weld(0, 35, 4400, seam: 9),
    ]

    stdout = """
      Seam 7: complete and within limits
      Seam 8: complete and within limits
      Seam 9: complete and within limits

      Bursts: 6 in passes, 1 unassigned

      """
    rows = limits_for([7, 8], two_equal_passes) + limits_for([9], two_equal_passes, length_mm: 35)
    expect run_on(rows, [recorded(bursts)], options: "--tack 50") == CommandResult { stdout }
  })
}

test "a burst that's just longer than a tack begins the root" with scenarios {
  with_tool(() => {
    bursts = [weld(260, 290), weld(0, 31, 200), weld(30, 290, 2000), weld(0, 290, 3000)]
    stdout = "Seam 7: complete and within limits\n\nBursts: 3 in passes, 1 unassigned\n"
    expect run_on(two_pass_seam, [recorded(bursts)], options: "--tack 30")
      == CommandResult { stdout }
  })
}

test "a tack that's ground out and logged is removed by a repair" with scenarios {
  with_tool(() => {
    tacks = [weld(0, 30), weld(130, 160, 200), weld(130, 160, 1200)]
    bursts = tacks[..] + [weld(0, 290, 2000), weld(0, 290, 3000)]
    stdout = """
      Seam 7: complete and within limits

      Repairs
        seam 7, 125.0 to 165.0 mm, from pass 1, 2027-01-08T08:10:00.000Z

      Bursts: 2 in passes, 3 unassigned

      """
    repairs: List<Text> = ["7,125,165,1,2027-01-08T08:10:00Z"]
    expect run_on(two_pass_seam, [recorded(bursts)], repairs, options: "--tack 50")
      == CommandResult { stdout }
    expect read_file("reports/seam-7.txt")?.ends_with("""
      Unassigned bursts
        machine 1 burst 0 (seam 7, 0.0 to 30.0 mm, 2027-01-08T08:00:00.000Z): a tack weld
        machine 1 burst 200 (seam 7, 130.0 to 160.0 mm, 2027-01-08T08:03:20.000Z): removed by a repair
        machine 1 burst 1200 (seam 7, 130.0 to 160.0 mm, 2027-01-08T08:20:00.000Z): a tack weld

      """)
      == true
  })
}

test "a tack's missing samples need review, though the tack itself doesn't" with scenarios {
  with_tool(() => {
    bursts = [weld(130, 160, missing: [5]), weld(0, 290, 2000), weld(0, 290, 3000)]
    stdout = """
      Seam 7: NEEDS REVIEW
        pass 1, 96.6 to 193.3 mm: missing samples
        pass 2, 96.6 to 193.3 mm: missing samples

      Bursts: 2 in passes, 1 unassigned

      """
    expect run_on(two_pass_seam, [recorded(bursts)], options: "--tack 50")
      == CommandResult { exit_code: 1, stdout }
  })
}
