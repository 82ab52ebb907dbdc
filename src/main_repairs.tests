// What the command reports about repairs.
import server/scenarios { CommandResult, read_file }
import ./burst { Burst }
import ./fixtures { recorded, weld }
import ./main { limits_for, nine, one_pass, root_and_hotter_cap, run_on, two_pass_seam, with_tool }

test "a log with only its header changes nothing" with scenarios {
  with_tool(() => {
    rows = limits_for([7], root_and_hotter_cap)
    bytes = recorded([weld(0, 290), weld(103, 166, 200)])
    expect run_on(rows, [bytes], repairs: []) == run_on(rows, [bytes], out: "plain")
    expect read_file("reports/seam-7.txt") == read_file("plain/seam-7.txt")
  })
}

test "a repaired cap is judged by its new weld" with scenarios {
  with_tool(() => {
    hot_middle = [weld(0, 110, 200, amps: 300), weld(110, 160, 230, amps: 600)]
    repaired = [weld(0, 290), weld(160, 290, 250, amps: 300), weld(103, 166, 4000, amps: 300)]
    cold_refill = [
      weld(0, 290, 400, seam: 8),
      weld(0, 290, 600, amps: 300, seam: 8),
      weld(103, 166, 4200, amps: 100, seam: 8),
    ]

    stdout = """
      Seam 7: complete and within limits
      Seam 8: NEEDS REVIEW
        pass 2, 96.6 to 193.3 mm: too cold at 0.868 kJ/mm

      Repairs
        seam 7, 105.0 to 165.0 mm, from pass 2, 2027-01-08T09:00:00.000Z
        seam 8, 105.0 to 165.0 mm, from pass 2, 2027-01-08T09:00:00.000Z

      Bursts: 7 in passes, 1 unassigned

      """
    repairs: List<Text> = ["7,105,165,2,{nine}", "8,105,165,2,{nine}"]
    bytes = recorded(hot_middle[..] + repaired + cold_refill)
    expect run_on(limits_for([7, 8], root_and_hotter_cap), [bytes], repairs)
      == CommandResult { exit_code: 1, stdout }
  })
}

test "a repair clears a buried gap, with the stutter and the bead on it" with scenarios {
  with_tool(() => {
    root = [weld(0, 110), weld(135, 290, 70)]
    cap = [weld(0, 115, 400, 300), weld(112, 130, 460, 300), weld(128, 290, 530, 300)]
    further = [weld(105, 140, 1200), weld(85, 160, 4000), weld(160, 85, 4200, 300)]
    stdout = """
      Seam 7: complete and within limits

      Repairs
        seam 7, 88.0 to 155.0 mm, from pass 1, 2027-01-08T09:00:00.000Z

      Bursts: 6 in passes, 2 unassigned

      """
    bytes = recorded(root[..] + cap + further)
    expect run_on(limits_for([7], root_and_hotter_cap), [bytes], repairs: ["7,88,155,1,{nine}"])
      == CommandResult { stdout }
    expect read_file("reports/seam-7.txt")?.ends_with("""
      within limits

      Repairs
        seam 7, 88.0 to 155.0 mm, from pass 1, 2027-01-08T09:00:00.000Z

      Unassigned bursts
        machine 1 burst 1200 (seam 7, 105.0 to 140.0 mm, 2027-01-08T08:20:00.000Z): removed by a repair
        machine 1 burst 460 (seam 7, 112.0 to 130.0 mm, 2027-01-08T08:07:40.000Z): removed by a repair

      """)
      == true
  })
}

test "a pass that's not refilled has a gap, and one below a repair keeps its fault" with scenarios {
  with_tool(() => {
    bare_cap = [weld(0, 290), weld(0, 290, 200, amps: 300), weld(103, 166, 4000)]
    cold_root = [
      weld(0, 110, 400, seam: 8),
      weld(110, 160, 430, amps: 110, seam: 8),
      weld(160, 290, 450, seam: 8),
      weld(0, 290, 600, amps: 300, seam: 8),
      weld(85, 185, 4200, amps: 300, seam: 8),
    ]

    stdout = """
      Seam 7: NEEDS REVIEW
        pass 2, 105.0 to 165.0 mm: gap
      Seam 8: NEEDS REVIEW
        pass 1, 96.6 to 193.3 mm: too cold at 0.767 kJ/mm

      Repairs
        seam 7, 105.0 to 165.0 mm, from pass 1, 2027-01-08T09:00:00.000Z
        seam 8, 90.0 to 180.0 mm, from pass 2, 2027-01-08T09:01:40.000Z

      Bursts: 8 in passes, 0 unassigned

      """
    repairs: List<Text> = ["7,105,165,1,{nine}", "8,90,180,2,2027-01-08T09:01:40Z"]
    bytes = recorded(bare_cap[..] + cold_root)
    expect run_on(limits_for([7, 8], root_and_hotter_cap), [bytes], repairs)
      == CommandResult { exit_code: 1, stdout }
    expect read_file("reports/seam-8.txt")?.ends_with(
      "\nRepairs\n  seam 8, 90.0 to 180.0 mm, from pass 2, 2027-01-08T09:01:40.000Z\n"
    ) == true
  })
}

test "an extra pass is cleared only if all of it is removed" with scenarios {
  with_tool(() => {
    bursts = [
      weld(0, 290),
      weld(103, 166, 200),
      weld(0, 290, 400, seam: 8),
      weld(103, 166, 600, seam: 8),
    ]
    stdout = """
      Seam 7: complete and within limits
      Seam 8: NEEDS REVIEW
        pass 2, 0.0 to 160.0 mm: gap
        pass 2, 166.0 to 290.0 mm: gap
        pass 2, 160.0 to 166.0 mm: no limits at 1.000 kJ/mm

      Repairs
        seam 7, 100.0 to 170.0 mm, from pass 2, 2027-01-08T09:00:00.000Z
        seam 8, 100.0 to 160.0 mm, from pass 2, 2027-01-08T09:00:00.000Z

      Bursts: 3 in passes, 1 unassigned

      """
    repairs: List<Text> = ["7,100,170,2,{nine}", "8,100,160,2,{nine}"]
    expect run_on(limits_for([7, 8], one_pass), [recorded(bursts)], repairs)
      == CommandResult { exit_code: 1, stdout }
  })
}

test "a place can be repaired again, whatever the order of the rows" with scenarios {
  with_tool(() => {
    cap = [weld(0, 135, 200, 300), weld(132, 140, 330, 300), weld(138, 290, 400, 300)]
    first = [weld(77, 191, 4000, 400), weld(77, 191, 4200, 400)]
    second = [weld(55, 130, 8000), weld(128, 138, 8130), weld(135, 215, 8200)]
    bursts = [weld(0, 290)][..] + cap + first + second + [weld(52, 217, 16000, 300)]
    stdout = """
      Seam 7: complete and within limits

      Repairs
        seam 7, 80.0 to 190.0 mm, from pass 1, 2027-01-08T09:00:00.000Z
        seam 7, 60.0 to 210.0 mm, from pass 1, 2027-01-08T10:00:00.000Z

      Bursts: 7 in passes, 3 unassigned

      """
    repairs: List<Text> = ["7,60,210,1,2027-01-08T10:00:00Z", "7,80,190,1,{nine}"]
    expect run_on(limits_for([7], root_and_hotter_cap), [recorded(bursts)], repairs)
      == CommandResult { stdout }
  })
}

test "missing samples and the arc being out go with the weld that had them" with scenarios {
  with_tool(() => {
    lost = List.filled_by(50, i => 240 + i)
    bursts = [
      weld(0, 290, missing: lost),
      weld(231, 290, 4000),
      weld(0, 290, 200, seam: 8, missing: lost),
      weld(256, 290, 4200, seam: 8),
      weld(0, 290, 400, seam: 9, arc_out: [128, 129]),
      weld(105, 140, 4400, seam: 9),
    ]

    stdout = """
      Seam 7: complete and within limits
      Seam 8: NEEDS REVIEW
        pass 1, 193.3 to 290.0 mm: missing samples
      Seam 9: complete and within limits

      Repairs
        seam 7, 235.0 to 290.0 mm, from pass 1, 2027-01-08T09:00:00.000Z
        seam 8, 260.0 to 290.0 mm, from pass 1, 2027-01-08T09:00:00.000Z
        seam 9, 110.0 to 135.0 mm, from pass 1, 2027-01-08T09:00:00.000Z

      Bursts: 6 in passes, 0 unassigned

      """
    repairs: List<Text> = ["7,235,290,1,{nine}", "8,260,290,1,{nine}", "9,110,135,1,{nine}"]
    expect run_on(limits_for([7, 8, 9], one_pass), [recorded(bursts)], repairs)
      == CommandResult { exit_code: 1, stdout }
  })
}

test "damage to a burst that was removed is still reported" with scenarios {
  with_tool(() => {
    var damaged = recorded([weld(0, 290)])
    damaged[50] ^= 1
    refill = recorded([weld(0, 290, 4000)])
    stdout = """
      Seam 7: complete and within limits

      Damaged recordings
        2.wld: the samples of burst 0 can't be read

      Repairs
        seam 7, 0.0 to 290.0 mm, from pass 1, 2027-01-08T09:00:00.000Z

      Bursts: 1 in passes, 1 unassigned

      """
    expect run_on(limits_for([7], one_pass), [refill, damaged], repairs: ["7,0,290,1,{nine}"])
      == CommandResult { exit_code: 1, stdout }
  })
}

test "a repair takes only the bursts that had reached it before its time" with scenarios {
  with_tool(() => {
    bursts = [
      weld(0, 290, 200),
      weld(103, 166, 4000),
      weld(0, 290, 400, seam: 8),
      weld(103, 166, 4200, seam: 8),
      weld(0, 290, 600, seam: 9),
      weld(103, 166, 4400, seam: 9),
      weld(0, 290, 800, seam: 10),
      weld(103, 166, 4600, seam: 10),
    ]

    stdout = """
      Seam 7: NEEDS REVIEW
        pass 2, 0.0 to 103.0 mm: gap
        pass 2, 166.0 to 290.0 mm: gap
        pass 2, 103.0 to 166.0 mm: no limits at 1.000 kJ/mm
        repair, 105.0 to 165.0 mm: nothing to remove
      Seam 8: complete and within limits
      Seam 9: complete and within limits
      Seam 10: NEEDS REVIEW
        pass 1, 105.0 to 165.0 mm: gap
        pass 2, 0.0 to 103.0 mm: gap
        pass 2, 105.0 to 165.0 mm: gap
        pass 2, 166.0 to 290.0 mm: gap
        pass 2, 103.0 to 105.0 mm: no limits at 1.000 kJ/mm
        pass 2, 165.0 to 166.0 mm: no limits at 1.000 kJ/mm

      Repairs
        seam 7, 105.0 to 165.0 mm, from pass 1, 2027-01-08T08:00:00.000Z
        seam 8, 105.0 to 165.0 mm, from pass 1, 2027-01-08T09:10:00.000Z
        seam 9, 105.0 to 165.0 mm, from pass 1, 2027-01-08T09:13:20.001Z
        seam 10, 105.0 to 165.0 mm, from pass 1, 2027-01-08T09:16:40.401Z

      Bursts: 8 in passes, 0 unassigned

      """
    repairs: List<Text> = [
      "7,105,165,1,2027-01-08T08:00:00.000Z",
      "8,105,165,1,2027-01-08T09:10:00.000Z",
      "9,105,165,1,2027-01-08T09:13:20.001Z",
      "10,105,165,1,2027-01-08T09:16:40.401Z",  // A millisecond after the torch got to 105 mm.
    ]

    expect run_on(limits_for([7, 8, 9, 10], one_pass), [recorded(bursts)], repairs)
      == CommandResult { exit_code: 1, stdout }
  })
}

// The cap is struck at 200 seconds and reaches 231 mm at 246. The root is gouged out there at 205,
// and refilled at 210. `hot_amps` is the cap's current over that length.
fn run_repaired_ahead(hot_amps: Int) -> CommandResult {
  (cap, hot) = (weld(0, 290, 200, machine: 2), weld(0, 290, 200, hot_amps))
  samples = cap.samples[..231] + hot.samples[231..262] + cap.samples[262..]
  bytes = recorded([weld(0, 290), Burst(cap.head, samples), weld(231, 262, 210)])
  run_on(two_pass_seam, [bytes], repairs: ["7,231,262,1,2027-01-08T08:03:25Z"])
}

test "a repair ahead of a burning torch leaves no gap in its pass" with scenarios {
  with_tool(() => {
    stdout = """
      Seam 7: complete and within limits

      Repairs
        seam 7, 231.0 to 262.0 mm, from pass 1, 2027-01-08T08:03:25.000Z

      Bursts: 3 in passes, 0 unassigned

      """
    expect run_repaired_ahead(200) == CommandResult { stdout }
  })
}

test "nor does it hide the hot weld that the torch then lays there" with scenarios {
  with_tool(() => {
    stdout = """
      Seam 7: NEEDS REVIEW
        pass 2, 193.3 to 290.0 mm: too hot at 1.642 kJ/mm

      Repairs
        seam 7, 231.0 to 262.0 mm, from pass 1, 2027-01-08T08:03:25.000Z

      Bursts: 3 in passes, 0 unassigned

      """
    expect run_repaired_ahead(600) == CommandResult { exit_code: 1, stdout }
  })
}
