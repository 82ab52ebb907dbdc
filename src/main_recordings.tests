// What the command reports about recordings that are left out, damaged or copied.
import server/scenarios { CommandResult, read_file, run_command, write_file }
import ./fixtures { delayed, recorded, weld }
import ./main { command, limits_for, run_on, two_equal_passes, with_tool, with_two_seams }

test "a recording that's left out shows as gaps" with scenarios {
  with_two_seams(() => {
    summary = """
      Seam 7: NEEDS REVIEW
        pass 1, 120.0 to 200.0 mm: gap
      Seam 8: NEEDS REVIEW
        pass 1, 0.0 to 50.0 mm: gap

      Bursts: 2 in passes, 0 unassigned

      """
    expect run_command("{command} a.wld") == CommandResult { exit_code: 1, stdout: summary }
  })
}

test "damage to any recording is listed, and needs review" with scenarios {
  files = each("a.wld b.wld c.wld", "c.wld a.wld b.wld")
  with_two_seams(() => {
    // This copy of a burst of a.wld has lost its samples, so no seam is the worse for it.
    var bytes = recorded([weld(0, 120)])
    bytes[50] ^= 1
    write_file("c.wld", bytes)
    stdout = """
      Seam 7: complete and within limits
      Seam 8: complete and within limits

      Damaged recordings
        c.wld: the samples of burst 0 can't be read

      Bursts: 4 in passes, 1 unassigned

      """
    expect run_command("{command} {files}") == CommandResult { exit_code: 1, stdout }
  })
}

test "a recording that's cut off puts every seam's own report in doubt" with scenarios {
  with_two_seams(() => {
    write_file("c.wld", recorded([])[..5])
    expect run_command("{command} a.wld c.wld b.wld").exit_code == 1
    for seam in [7, 8] {
      doubt = "Seam {seam}: NEEDS REVIEW\n  a damaged recording may have held more bursts"
      expect read_file("reports/seam-{seam}.txt")?.starts_with(doubt) == true
    }
  })
}

test "a burst isn't judged by the next one's samples" with scenarios {
  with_tool(() => {
    // The root is too hot. Its samples are cut out, along with the cap's head.
    var bytes = recorded([weld(0, 80, amps: 400), weld(0, 80, 400)])
    bytes.remove_range(45, 45 + 80 * 8 + 4 + 40)
    stdout = """
      Seam 7: NEEDS REVIEW
        pass 1, 0.0 to 80.0 mm: missing samples
        pass 2, 0.0 to 80.0 mm: gap
        a damaged recording may have held more bursts of this seam

      Damaged recordings
        1.wld: it should hold 2 bursts, but has 1

      Bursts: 1 in passes, 0 unassigned

      """
    expect run_on(limits_for([7], two_equal_passes, length_mm: 80), [bytes])
      == CommandResult { exit_code: 1, stdout }
  })
}

test "a burst that's exported again with a corrected time isn't a second pass" with scenarios {
  with_tool(() => {
    burst = weld(0, 80)
    corrected = delayed(burst, 1h)
    stdout = """
      Seam 7: NEEDS REVIEW
        pass 2, 0.0 to 80.0 mm: gap
        1 burst couldn't be placed in a pass

      Bursts: 1 in passes, 1 unassigned

      """
    rows = limits_for([7], two_equal_passes, length_mm: 80)
    expect run_on(rows, [recorded([burst]), recorded([corrected])])
      == CommandResult { exit_code: 1, stdout }
  })
}

test "a burst that's recorded under two seams completes neither" with scenarios {
  with_tool(() => {
    copies = [u32(7), 8].map(seam => recorded([weld(0, 50, 90, machine: 2, seam: seam)]))
    stdout = """
      Seam 7: NEEDS REVIEW
        pass 1, 0.0 to 50.0 mm: gap
        1 burst couldn't be placed in a pass
      Seam 8: NEEDS REVIEW
        pass 1, 0.0 to 50.0 mm: gap
        1 burst couldn't be placed in a pass

      Bursts: 0 in passes, 2 unassigned

      """
    expect run_on(limits_for([7, 8], ["1,1"], length_mm: 50), copies)
      == CommandResult { exit_code: 1, stdout }
    for seam in [7, 8] {
      name = "machine 2 burst 90 (seam {seam}, 0.0 to 50.0 mm, 2027-01-08T08:01:30.000Z)"
      line = "  {name}: a copy of it names another seam\n"
      expect read_file("reports/seam-{seam}.txt")?.ends_with(line) == true
    }
  })
}
