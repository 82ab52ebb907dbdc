// These tests run the real main on a simulated machine.
import server/scenarios {
  CommandResult, check_all_or_nothing, check_concurrent, read_file, run_command, write_file,
}
import ./burst { Head, Sample }
import ./fixtures { delayed, recorded, weld }

// Runs `scene` on a machine that has the tool, and no files.
fn with_tool(scene: fn()) { scenarios.run(main, autostart: false, scene) }

// The least and the most kJ/mm of each pass. A made-up weld has 1 at 200 A, and 1.5 at 300 A.
const one_pass: List<Text> = ["0.8,1.2"]
const two_equal_passes: List<Text> = ["0.8,1.2", "0.8,1.2"]
const root_and_hotter_cap: List<Text> = ["0.8,1.2", "1.2,1.8"]

// The rows of limits that give each of these seams these passes.
fn limits_for(seams: [Int], passes: [Text], length_mm: Int = 290) -> Text {
  var rows = ""
  for seam in seams {
    for layer, band in passes { rows += "{seam},{length_mm},{layer + 1},{band}\n" }
  }

  rows
}

// What most tests are run on.
const two_pass_seam = limits_for([7], two_equal_passes)

fn write_limits(rows: Str) {
  write_file("limits.csv", "seam,length_mm,pass,min_kj_mm,max_kj_mm\n{rows}")
}

fn write_log(name: Str, rows: [Text]) {
  write_file(name, "seam,from_mm,to_mm,pass,time\n{rows.join("\n")}")
}

// Second 3600, by the clock of the made-up welds.
const nine = "2027-01-08T09:00:00Z"

// Saves the input and runs the tool on it. The recordings are 1.wld, 2.wld and so on, and it's only
// given a log if there's a list of `repairs`.
fn run_on(
  limit_rows: Str,
  recordings: [List<u8>],
  repairs: [Text]? = none,
  options: Str = "",
  out: Str = "reports",
) -> CommandResult {
  write_limits(limit_rows)
  var arguments = "--limits limits.csv --out {out} {options}"
  if repairs is some(rows) {
    write_log("repairs.csv", rows)
    arguments += " --repairs repairs.csv"
  }

  for at, bytes in recordings {
    write_file("{at + 1}.wld", bytes)
    arguments += " {at + 1}.wld"
  }

  run_command(arguments)
}

// For tests of the command line. Between them, a.wld and b.wld hold both passes of seam 7, and the
// one of seam 8.
fn with_two_seams(scene: fn()) {
  with_tool(() => {
    write_limits("7,200,1,0.8,1.2\n7,200,2,1.3,1.7\n8,50,1,0.8,1.2\n")
    write_file("a.wld", recorded([weld(0, 120), weld(200, 0, 600, amps: 300)]))
    write_file("b.wld", recorded([
      weld(110, 200, 60, machine: 2),
      weld(0, 50, 90, machine: 2, seam: 8),
    ]))
    scene()
  })
}

const command = "--limits limits.csv --out reports"

test "a pass is assembled across machines, and each seam gets a file" with scenarios {
  with_two_seams(() => {
    summary = """
      Seam 7: complete and within limits
      Seam 8: complete and within limits

      Bursts: 4 in passes, 0 unassigned

      """
    expect run_command("{command} a.wld b.wld") == CommandResult { stdout: summary }
    expect read_file("reports/summary.txt") == summary
    expect read_file("reports/seam-7.txt")?.contains("100.0  200.0  1.000  within limits") == true
    expect read_file("reports/seam-8.txt")?.contains("0.0   50.0  1.000  within limits") == true
  })
}

test "a recording that's left out shows as gaps" with scenarios {
  with_two_seams(() => {
    summary = """
      Seam 7: NEEDS REVIEW
        pass 1, 120.0 to 200.0 mm: gap
      Seam 8: NEEDS REVIEW
        pass 1, 0.0 to 50.0 mm: gap

      Bursts: 2 in passes, 0 unassigned

      """
    expect run_command("{command} a.wld") == CommandResult { exit_code: 1, stdout: summary }
  })
}

test "damage to any recording is listed, and needs review" with scenarios {
  files = each("a.wld b.wld c.wld", "c.wld a.wld b.wld")
  with_two_seams(() => {
    // This copy of a burst of a.wld has lost its samples, so no seam is the worse for it.
    var bytes = recorded([weld(0, 120)])
    bytes[50] ^= 1
    write_file("c.wld", bytes)
    stdout = """
      Seam 7: complete and within limits
      Seam 8: complete and within limits

      Damaged recordings
        c.wld: the samples of burst 0 can't be read

      Bursts: 4 in passes, 1 unassigned

      """
    expect run_command("{command} {files}") == CommandResult { exit_code: 1, stdout }
  })
}

test "a recording that's cut off puts every seam's own report in doubt" with scenarios {
  with_two_seams(() => {
    write_file("c.wld", recorded([])[..5])
    expect run_command("{command} a.wld c.wld b.wld").exit_code == 1
    for seam in [7, 8] {
      doubt = "Seam {seam}: NEEDS REVIEW\n  a damaged recording may have held more bursts"
      expect read_file("reports/seam-{seam}.txt")?.starts_with(doubt) == true
    }
  })
}

test "the overlap and the stretch can be chosen" with scenarios {
  (option, line) = each(
    ("--stretch 20", "100.0  120.0  1.000  within limits"),
    ("--overlap 9.9", "pass 3, 0.0 to 100.0 mm: no limits at 1.500 kJ/mm"),
  )

  with_two_seams(() => {
    _ = run_command("{command} {option} a.wld b.wld")
    expect read_file("reports/seam-7.txt")?.contains(line) == true
  })
}

test "input that can't be used stops the run before it writes" with scenarios {
  (arguments, message) = each(
    ("{command} a.wld c.wld", "c.wld: no such file or folder"),
    ("{command} limits.csv", "limits.csv: not a weld recording of version 1"),
    ("--limits empty.csv --out reports a.wld", "empty.csv: no seams are listed"),
  )

  with_two_seams(() => {
    write_file("empty.csv", "")
    expect run_command(arguments) == CommandResult { exit_code: 2, stderr: "weldpass: {message}\n" }
    expect read_file("reports/summary.txt") is none
  })
}

test "earlier reports are never overwritten" with scenarios {
  with_two_seams(() => {
    first = run_command("{command} a.wld b.wld")
    stderr = "weldpass: can't save the reports in reports: it has to be a new or empty folder\n"
    expect run_command("{command} a.wld") == CommandResult { exit_code: 3, stderr }
    expect read_file("reports/summary.txt") == first.stdout
  })
}

test "a file that's named as the folder, or is in it, is left alone" with scenarios {
  out = each("kept", "kept/notes.txt")
  with_two_seams(() => {
    write_file("kept/notes.txt", "mine")
    expect run_command("--limits limits.csv --out {out} a.wld").exit_code == 3
    expect read_file("kept/notes.txt") == "mine"
    expect read_file("kept/summary.txt") is none
  })
}

test "whatever fails, all of the reports are written or none" with scenarios {
  with_two_seams(() => check_all_or_nothing("{command} a.wld b.wld"))
}

test "two runs at once don't mix their reports" with scenarios {
  with_two_seams(() => check_concurrent("{command} a.wld b.wld", "{command} a.wld", busy: [
    "busy", "in progress",
  ]))
}

const example_limits: [u8] = embed "../examples/limits.csv"
const example_one: [u8] = embed "../examples/machine-1.wld"
const example_two: [u8] = embed "../examples/machine-2.wld"

test "the example recordings hold these bursts" {
  expect example_one == recorded([
    weld(0, 220, 0, seam: 101),
    weld(400, 0, 600, amps: 300, seam: 101),
    weld(0, 100, 900, seam: 102),
    weld(115, 300, 960, seam: 102),
  ])

  expect example_two == recorded([
    weld(0, 30, 30, machine: 2, seam: 0),
    weld(210, 400, 120, machine: 2, seam: 101),
    weld(0, 200, 1500, amps: 300, machine: 2, seam: 102, missing: [40, 41]),
    weld(195, 300, 1560, amps: 400, machine: 2, seam: 102),
  ])
}

test "the README's example" with scenarios {
  with_tool(() => {
    write_file("limits.csv", example_limits)
    write_file("a.wld", example_one)
    write_file("b.wld", example_two)
    stdout = """
      Seam 101: complete and within limits
      Seam 102: NEEDS REVIEW
        pass 1, 100.0 to 115.0 mm: gap
        pass 2, 0.0 to 100.0 mm: missing samples
        pass 2, 200.0 to 300.0 mm: too hot at 2.000 kJ/mm

      Unassigned bursts of no listed seam
        machine 2 burst 30 (seam 0, 0.0 to 30.0 mm, 2027-01-08T08:00:30.000Z): no seam number was entered

      Bursts: 7 in passes, 1 unassigned

      """
    expect run_command("{command} a.wld b.wld") == CommandResult { exit_code: 1, stdout }
  })
}

test "a burst that's recorded under two seams completes neither" with scenarios {
  with_tool(() => {
    copies = [u32(7), 8].map(seam => recorded([weld(0, 50, 90, machine: 2, seam: seam)]))
    stdout = """
      Seam 7: NEEDS REVIEW
        pass 1, 0.0 to 50.0 mm: gap
        1 burst couldn't be placed in a pass
      Seam 8: NEEDS REVIEW
        pass 1, 0.0 to 50.0 mm: gap
        1 burst couldn't be placed in a pass

      Bursts: 0 in passes, 2 unassigned

      """
    expect run_on(limits_for([7, 8], ["1,1"], length_mm: 50), copies)
      == CommandResult { exit_code: 1, stdout }
    for seam in [7, 8] {
      name = "machine 2 burst 90 (seam {seam}, 0.0 to 50.0 mm, 2027-01-08T08:01:30.000Z)"
      line = "  {name}: a copy of it names another seam\n"
      expect read_file("reports/seam-{seam}.txt")?.ends_with(line) == true
    }
  })
}

test "a repair across a stutter in the cap doesn't hide the root's gap" with scenarios {
  with_tool(() => {
    root = [weld(0, 110), weld(135, 290, 70)]
    cap = [weld(0, 115, 400), weld(112, 130, 460), weld(128, 290, 530)]
    repair = weld(105, 140, 1200)
    false_start = [
      weld(0, 115, 2000, seam: 8),
      weld(112, 130, 2070, seam: 8),
      weld(105, 290, 2140, seam: 8),
    ]

    stdout = """
      Seam 7: NEEDS REVIEW
        pass 1, 110.0 to 135.0 mm: gap
        1 burst couldn't be placed in a pass
      Seam 8: complete and within limits

      Bursts: 8 in passes, 1 unassigned

      """
    rows = limits_for([7], two_equal_passes) + limits_for([8], ["0.8,1.4"])
    expect run_on(rows, [recorded(root[..] + cap + [repair] + false_start)])
      == CommandResult { exit_code: 1, stdout }
    expect read_file("reports/seam-7.txt")?.ends_with("): lies on top of a higher pass\n") == true
  })
}

test "a restart neither warms a cold weld nor overheats a sound one" with scenarios {
  with_tool(() => {
    cold = [weld(0, 55, amps: 140), weld(35, 80, 70, amps: 140)]
    sound = [weld(0, 55, 400, amps: 220, seam: 8), weld(35, 80, 470, amps: 220, seam: 8)]
    stdout = """
      Seam 7: NEEDS REVIEW
        pass 1, 0.0 to 80.0 mm: too cold at 0.700 kJ/mm
      Seam 8: complete and within limits

      Bursts: 4 in passes, 0 unassigned

      """
    expect run_on(limits_for([7, 8], one_pass, length_mm: 80), [recorded(cold[..] + sound)])
      == CommandResult { exit_code: 1, stdout }
    expect read_file("reports/seam-8.txt")?.contains("80.0  1.100  within limits") == true
  })
}

test "travel with the arc out needs review, and a pause with it out doesn't" with scenarios {
  with_tool(() => {
    crossing = weld(0, 290, arc_out: List.filled_by(15, i => 115 + i))
    steady = weld(0, 80, 400, seam: 8)
    var samples = copy steady.samples.value
    samples.insert(63, Sample { centivolts: 2500, deciamps: 0, distance: 630 })
    stdout = """
      Seam 7: NEEDS REVIEW
        pass 1, 96.6 to 193.3 mm: arc out
      Seam 8: complete and within limits

      Bursts: 2 in passes, 0 unassigned

      """
    bytes = recorded([crossing, Burst(steady.head, samples)])
    rows = limits_for([7], one_pass) + limits_for([8], one_pass, length_mm: 80)
    expect run_on(rows, [bytes]) == CommandResult { exit_code: 1, stdout }
    expect read_file("reports/seam-7.txt")?.contains("96.6  193.3      ?  arc out\n") == true
  })
}

test "a burst that's exported again with a corrected time isn't a second pass" with scenarios {
  with_tool(() => {
    burst = weld(0, 80)
    corrected = delayed(burst, 1h)
    stdout = """
      Seam 7: NEEDS REVIEW
        pass 2, 0.0 to 80.0 mm: gap
        1 burst couldn't be placed in a pass

      Bursts: 1 in passes, 1 unassigned

      """
    rows = limits_for([7], two_equal_passes, length_mm: 80)
    expect run_on(rows, [recorded([burst]), recorded([corrected])])
      == CommandResult { exit_code: 1, stdout }
  })
}

test "a burst isn't judged by the next one's samples" with scenarios {
  with_tool(() => {
    // The root is too hot. Its samples are cut out, along with the cap's head.
    var bytes = recorded([weld(0, 80, amps: 400), weld(0, 80, 400)])
    bytes.remove_range(45, 45 + 80 * 8 + 4 + 40)
    stdout = """
      Seam 7: NEEDS REVIEW
        pass 1, 0.0 to 80.0 mm: missing samples
        pass 2, 0.0 to 80.0 mm: gap
        a damaged recording may have held more bursts of this seam

      Damaged recordings
        1.wld: it should hold 2 bursts, but has 1

      Bursts: 1 in passes, 0 unassigned

      """
    expect run_on(limits_for([7], two_equal_passes, length_mm: 80), [bytes])
      == CommandResult { exit_code: 1, stdout }
  })
}

test "a cold stretch is too cold in the summary and in its row" with scenarios {
  with_tool(() => {
    stdout = """
      Seam 7: NEEDS REVIEW
        pass 1, 0.0 to 80.0 mm: too cold at 0.500 kJ/mm

      Bursts: 1 in passes, 0 unassigned

      """
    expect run_on(limits_for([7], one_pass, length_mm: 80), [recorded([weld(0, 80, amps: 100)])])
      == CommandResult { exit_code: 1, stdout }
    expect read_file("reports/seam-7.txt")?.ends_with("0.0   80.0  0.500  too cold\n") == true
  })
}

test "a leader who restarts long after the follower struck is still underneath" with scenarios {
  with_tool(() => {
    leader = [weld(0, 160), weld(160, 290, 95)]

    // At a quarter of the leader's speed, this is 75 seconds along when the leader restarts.
    quick = weld(0, 290, 20, amps: 75, machine: 2)
    follower = Burst(Head { ..quick.head, interval_ms: 800 }, quick.samples.value)
    stdout = "Seam 7: complete and within limits\n\nBursts: 3 in passes, 0 unassigned\n"
    expect run_on(limits_for([7], root_and_hotter_cap), [recorded(leader), recorded([follower])])
      == CommandResult { stdout }
  })
}

test "a repaired cap is judged by its new weld" with scenarios {
  with_tool(() => {
    hot_middle = [weld(0, 110, 200, amps: 300), weld(110, 160, 230, amps: 600)]
    repaired = [weld(0, 290), weld(160, 290, 250, amps: 300), weld(103, 166, 4000, amps: 300)]
    cold_refill = [
      weld(0, 290, 400, seam: 8),
      weld(0, 290, 600, amps: 300, seam: 8),
      weld(103, 166, 4200, amps: 100, seam: 8),
    ]

    stdout = """
      Seam 7: complete and within limits
      Seam 8: NEEDS REVIEW
        pass 2, 96.6 to 193.3 mm: too cold at 0.868 kJ/mm

      Repairs
        seam 7, 105.0 to 165.0 mm, from pass 2, 2027-01-08T09:00:00.000Z
        seam 8, 105.0 to 165.0 mm, from pass 2, 2027-01-08T09:00:00.000Z

      Bursts: 7 in passes, 1 unassigned

      """
    repairs: List<Text> = ["7,105,165,2,{nine}", "8,105,165,2,{nine}"]
    bytes = recorded(hot_middle[..] + repaired + cold_refill)
    expect run_on(limits_for([7, 8], root_and_hotter_cap), [bytes], repairs)
      == CommandResult { exit_code: 1, stdout }
  })
}

test "a repair clears a buried gap, with the stutter and the bead on it" with scenarios {
  with_tool(() => {
    root = [weld(0, 110), weld(135, 290, 70)]
    cap = [weld(0, 115, 400, 300), weld(112, 130, 460, 300), weld(128, 290, 530, 300)]
    further = [weld(105, 140, 1200), weld(85, 160, 4000), weld(160, 85, 4200, 300)]
    stdout = """
      Seam 7: complete and within limits

      Repairs
        seam 7, 88.0 to 155.0 mm, from pass 1, 2027-01-08T09:00:00.000Z

      Bursts: 6 in passes, 2 unassigned

      """
    bytes = recorded(root[..] + cap + further)
    expect run_on(limits_for([7], root_and_hotter_cap), [bytes], repairs: ["7,88,155,1,{nine}"])
      == CommandResult { stdout }
    expect read_file("reports/seam-7.txt")?.ends_with("""
      within limits

      Repairs
        seam 7, 88.0 to 155.0 mm, from pass 1, 2027-01-08T09:00:00.000Z

      Unassigned bursts
        machine 1 burst 1200 (seam 7, 105.0 to 140.0 mm, 2027-01-08T08:20:00.000Z): removed by a repair
        machine 1 burst 460 (seam 7, 112.0 to 130.0 mm, 2027-01-08T08:07:40.000Z): removed by a repair

      """)
      == true
  })
}

test "a pass that's not refilled has a gap, and one below a repair keeps its fault" with scenarios {
  with_tool(() => {
    bare_cap = [weld(0, 290), weld(0, 290, 200, amps: 300), weld(103, 166, 4000)]
    cold_root = [
      weld(0, 110, 400, seam: 8),
      weld(110, 160, 430, amps: 110, seam: 8),
      weld(160, 290, 450, seam: 8),
      weld(0, 290, 600, amps: 300, seam: 8),
      weld(85, 185, 4200, amps: 300, seam: 8),
    ]

    stdout = """
      Seam 7: NEEDS REVIEW
        pass 2, 105.0 to 165.0 mm: gap
      Seam 8: NEEDS REVIEW
        pass 1, 96.6 to 193.3 mm: too cold at 0.767 kJ/mm

      Repairs
        seam 7, 105.0 to 165.0 mm, from pass 1, 2027-01-08T09:00:00.000Z
        seam 8, 90.0 to 180.0 mm, from pass 2, 2027-01-08T09:01:40.000Z

      Bursts: 8 in passes, 0 unassigned

      """
    repairs: List<Text> = ["7,105,165,1,{nine}", "8,90,180,2,2027-01-08T09:01:40Z"]
    bytes = recorded(bare_cap[..] + cold_root)
    expect run_on(limits_for([7, 8], root_and_hotter_cap), [bytes], repairs)
      == CommandResult { exit_code: 1, stdout }
    expect read_file("reports/seam-8.txt")?.ends_with(
      "\nRepairs\n  seam 8, 90.0 to 180.0 mm, from pass 2, 2027-01-08T09:01:40.000Z\n"
    ) == true
  })
}

test "missing samples and the arc being out go with the weld that had them" with scenarios {
  with_tool(() => {
    lost = List.filled_by(50, i => 240 + i)
    bursts = [
      weld(0, 290, missing: lost),
      weld(231, 290, 4000),
      weld(0, 290, 200, seam: 8, missing: lost),
      weld(256, 290, 4200, seam: 8),
      weld(0, 290, 400, seam: 9, arc_out: [128, 129]),
      weld(105, 140, 4400, seam: 9),
    ]

    stdout = """
      Seam 7: complete and within limits
      Seam 8: NEEDS REVIEW
        pass 1, 193.3 to 290.0 mm: missing samples
      Seam 9: complete and within limits

      Repairs
        seam 7, 235.0 to 290.0 mm, from pass 1, 2027-01-08T09:00:00.000Z
        seam 8, 260.0 to 290.0 mm, from pass 1, 2027-01-08T09:00:00.000Z
        seam 9, 110.0 to 135.0 mm, from pass 1, 2027-01-08T09:00:00.000Z

      Bursts: 6 in passes, 0 unassigned

      """
    repairs: List<Text> = ["7,235,290,1,{nine}", "8,260,290,1,{nine}", "9,110,135,1,{nine}"]
    expect run_on(limits_for([7, 8, 9], one_pass), [recorded(bursts)], repairs)
      == CommandResult { exit_code: 1, stdout }
  })
}

test "a repair takes only the bursts that had reached it before its time" with scenarios {
  with_tool(() => {
    bursts = [
      weld(0, 290, 200),
      weld(103, 166, 4000),
      weld(0, 290, 400, seam: 8),
      weld(103, 166, 4200, seam: 8),
      weld(0, 290, 600, seam: 9),
      weld(103, 166, 4400, seam: 9),
      weld(0, 290, 800, seam: 10),
      weld(103, 166, 4600, seam: 10),
    ]

    stdout = """
      Seam 7: NEEDS REVIEW
        pass 2, 0.0 to 103.0 mm: gap
        pass 2, 166.0 to 290.0 mm: gap
        pass 2, 103.0 to 166.0 mm: no limits at 1.000 kJ/mm
        repair, 105.0 to 165.0 mm: nothing to remove
      Seam 8: complete and within limits
      Seam 9: complete and within limits
      Seam 10: NEEDS REVIEW
        pass 1, 105.0 to 165.0 mm: gap
        pass 2, 0.0 to 103.0 mm: gap
        pass 2, 105.0 to 165.0 mm: gap
        pass 2, 166.0 to 290.0 mm: gap
        pass 2, 103.0 to 105.0 mm: no limits at 1.000 kJ/mm
        pass 2, 165.0 to 166.0 mm: no limits at 1.000 kJ/mm

      Repairs
        seam 7, 105.0 to 165.0 mm, from pass 1, 2027-01-08T08:00:00.000Z
        seam 8, 105.0 to 165.0 mm, from pass 1, 2027-01-08T09:10:00.000Z
        seam 9, 105.0 to 165.0 mm, from pass 1, 2027-01-08T09:13:20.001Z
        seam 10, 105.0 to 165.0 mm, from pass 1, 2027-01-08T09:16:40.401Z

      Bursts: 8 in passes, 0 unassigned

      """
    repairs: List<Text> = [
      "7,105,165,1,2027-01-08T08:00:00.000Z",
      "8,105,165,1,2027-01-08T09:10:00.000Z",
      "9,105,165,1,2027-01-08T09:13:20.001Z",
      "10,105,165,1,2027-01-08T09:16:40.401Z",  // A millisecond after the torch got to 105 mm.
    ]

    expect run_on(limits_for([7, 8, 9, 10], one_pass), [recorded(bursts)], repairs)
      == CommandResult { exit_code: 1, stdout }
  })
}

test "a place can be repaired again, whatever the order of the rows" with scenarios {
  with_tool(() => {
    cap = [weld(0, 135, 200, 300), weld(132, 140, 330, 300), weld(138, 290, 400, 300)]
    first = [weld(77, 191, 4000, 400), weld(77, 191, 4200, 400)]
    second = [weld(55, 130, 8000), weld(128, 138, 8130), weld(135, 215, 8200)]
    bursts = [weld(0, 290)][..] + cap + first + second + [weld(52, 217, 16000, 300)]
    stdout = """
      Seam 7: complete and within limits

      Repairs
        seam 7, 80.0 to 190.0 mm, from pass 1, 2027-01-08T09:00:00.000Z
        seam 7, 60.0 to 210.0 mm, from pass 1, 2027-01-08T10:00:00.000Z

      Bursts: 7 in passes, 3 unassigned

      """
    repairs: List<Text> = ["7,60,210,1,2027-01-08T10:00:00Z", "7,80,190,1,{nine}"]
    expect run_on(limits_for([7], root_and_hotter_cap), [recorded(bursts)], repairs)
      == CommandResult { stdout }
  })
}

test "an extra pass is cleared only if all of it is removed" with scenarios {
  with_tool(() => {
    bursts = [
      weld(0, 290),
      weld(103, 166, 200),
      weld(0, 290, 400, seam: 8),
      weld(103, 166, 600, seam: 8),
    ]
    stdout = """
      Seam 7: complete and within limits
      Seam 8: NEEDS REVIEW
        pass 2, 0.0 to 160.0 mm: gap
        pass 2, 166.0 to 290.0 mm: gap
        pass 2, 160.0 to 166.0 mm: no limits at 1.000 kJ/mm

      Repairs
        seam 7, 100.0 to 170.0 mm, from pass 2, 2027-01-08T09:00:00.000Z
        seam 8, 100.0 to 160.0 mm, from pass 2, 2027-01-08T09:00:00.000Z

      Bursts: 3 in passes, 1 unassigned

      """
    repairs: List<Text> = ["7,100,170,2,{nine}", "8,100,160,2,{nine}"]
    expect run_on(limits_for([7, 8], one_pass), [recorded(bursts)], repairs)
      == CommandResult { exit_code: 1, stdout }
  })
}

test "damage to a burst that was removed is still reported" with scenarios {
  with_tool(() => {
    var damaged = recorded([weld(0, 290)])
    damaged[50] ^= 1
    refill = recorded([weld(0, 290, 4000)])
    stdout = """
      Seam 7: complete and within limits

      Damaged recordings
        2.wld: the samples of burst 0 can't be read

      Repairs
        seam 7, 0.0 to 290.0 mm, from pass 1, 2027-01-08T09:00:00.000Z

      Bursts: 1 in passes, 1 unassigned

      """
    expect run_on(limits_for([7], one_pass), [refill, damaged], repairs: ["7,0,290,1,{nine}"])
      == CommandResult { exit_code: 1, stdout }
  })
}

test "a log with only its header changes nothing" with scenarios {
  with_tool(() => {
    rows = limits_for([7], root_and_hotter_cap)
    bytes = recorded([weld(0, 290), weld(103, 166, 200)])
    expect run_on(rows, [bytes], repairs: []) == run_on(rows, [bytes], out: "plain")
    expect read_file("reports/seam-7.txt") == read_file("plain/seam-7.txt")
  })
}

test "a log that can't be used stops the run before it writes" with scenarios {
  with_tool(() => {
    (rows, bytes) = (limits_for([7], one_pass), recorded([weld(0, 290)]))
    expect run_on(rows, [bytes], options: "--repairs lost.csv")
      == CommandResult { exit_code: 2, stderr: "weldpass: lost.csv: no such file or folder\n" }
    stderr = "weldpass: repairs.csv: seam 9 isn't in the limits, on line 3\n"
    expect run_on(rows, [bytes], repairs: ["7,105,165,1,{nine}", "9,105,165,1,{nine}"])
      == CommandResult { exit_code: 2, stderr }
    expect read_file("reports/summary.txt") is none
  })
}

// The middle tack is too hot for a root.
fn tacked_seam() -> List<Burst> {
  tacks = [weld(0, 30), weld(130, 160, 200, amps: 400), weld(290, 260, 400)]
  tacks[..] + [weld(0, 290, 2000), weld(0, 290, 3000)]
}

test "a sound seam with tacks is complete, and its report lists them" with scenarios {
  with_tool(() => {
    stdout = "Seam 7: complete and within limits\n\nBursts: 2 in passes, 3 unassigned\n"
    expect run_on(two_pass_seam, [recorded(tacked_seam())], options: "--tack 30")
      == CommandResult { stdout }

    text = read_file("reports/seam-7.txt") else panic("the report was saved")
    expect text.contains(" stretches up to 100.0 mm, tacks up to 30.0 mm\n\nPass 1 ")
    expect text.ends_with("""
      Unassigned bursts
        machine 1 burst 0 (seam 7, 0.0 to 30.0 mm, 2027-01-08T08:00:00.000Z): a tack weld
        machine 1 burst 200 (seam 7, 130.0 to 160.0 mm, 2027-01-08T08:03:20.000Z): a tack weld
        machine 1 burst 400 (seam 7, 260.0 to 290.0 mm, 2027-01-08T08:06:40.000Z): a tack weld

      """)
  })
}

test "without the option, or if they're longer than it, tacks are the root" with scenarios {
  option = each("", "--tack 29.9")
  with_tool(() => {
    stdout = """
      Seam 7: NEEDS REVIEW
        pass 1, 30.0 to 130.0 mm: gap
        pass 1, 160.0 to 260.0 mm: gap
        pass 1, 130.0 to 160.0 mm: too hot at 2.000 kJ/mm
        pass 3, 0.0 to 96.6 mm: no limits at 1.000 kJ/mm
        pass 3, 96.6 to 193.3 mm: no limits at 1.000 kJ/mm
        pass 3, 193.3 to 290.0 mm: no limits at 1.000 kJ/mm

      Bursts: 5 in passes, 0 unassigned

      """
    expect run_on(two_pass_seam, [recorded(tacked_seam())], options: option)
      == CommandResult { exit_code: 1, stdout }
  })
}

test "a root that stops either side of a tack has a gap" with scenarios {
  with_tool(() => {
    bursts = [weld(130, 160), weld(0, 135, 2000), weld(155, 290, 2400), weld(0, 290, 3000)]
    stdout = """
      Seam 7: NEEDS REVIEW
        pass 1, 135.0 to 155.0 mm: gap

      Bursts: 3 in passes, 1 unassigned

      """
    expect run_on(two_pass_seam, [recorded(bursts)], options: "--tack 50")
      == CommandResult { exit_code: 1, stdout }
  })
}

test "a tack can be shorter than a restart, and a short burst in the root is none" with scenarios {
  with_tool(() => {
    root = [weld(0, 130, 2000), weld(128, 160, 2400), weld(156, 290, 2800)]
    bursts = [weld(52, 82), weld(207, 217, 200)][..] + root + [weld(0, 290, 4000)]
    stdout = "Seam 7: complete and within limits\n\nBursts: 4 in passes, 2 unassigned\n"
    expect run_on(two_pass_seam, [recorded(bursts)], options: "--tack 50")
      == CommandResult { stdout }
  })
}

test "each seam has its own tacks, and one with no longer burst has none" with scenarios {
  with_tool(() => {
    bursts = [
      weld(0, 290),
      weld(130, 160, 600, seam: 8),
      weld(0, 290, 1000),
      weld(0, 290, 2000, seam: 8),
      weld(0, 290, 3000, seam: 8),
      weld(0, 35, 4000, seam: 9),
      weld(0, 35, 4400, seam: 9),
    ]

    stdout = """
      Seam 7: complete and within limits
      Seam 8: complete and within limits
      Seam 9: complete and within limits

      Bursts: 6 in passes, 1 unassigned

      """
    rows = limits_for([7, 8], two_equal_passes) + limits_for([9], two_equal_passes, length_mm: 35)
    expect run_on(rows, [recorded(bursts)], options: "--tack 50") == CommandResult { stdout }
  })
}

test "a burst that's just longer than a tack begins the root" with scenarios {
  with_tool(() => {
    bursts = [weld(260, 290), weld(0, 31, 200), weld(30, 290, 2000), weld(0, 290, 3000)]
    stdout = "Seam 7: complete and within limits\n\nBursts: 3 in passes, 1 unassigned\n"
    expect run_on(two_pass_seam, [recorded(bursts)], options: "--tack 30")
      == CommandResult { stdout }
  })
}

test "a tack that's ground out and logged is removed by a repair" with scenarios {
  with_tool(() => {
    tacks = [weld(0, 30), weld(130, 160, 200), weld(130, 160, 1200)]
    bursts = tacks[..] + [weld(0, 290, 2000), weld(0, 290, 3000)]
    stdout = """
      Seam 7: complete and within limits

      Repairs
        seam 7, 125.0 to 165.0 mm, from pass 1, 2027-01-08T08:10:00.000Z

      Bursts: 2 in passes, 3 unassigned

      """
    repairs: List<Text> = ["7,125,165,1,2027-01-08T08:10:00Z"]
    expect run_on(two_pass_seam, [recorded(bursts)], repairs, options: "--tack 50")
      == CommandResult { stdout }
    expect read_file("reports/seam-7.txt")?.ends_with("""
      Unassigned bursts
        machine 1 burst 0 (seam 7, 0.0 to 30.0 mm, 2027-01-08T08:00:00.000Z): a tack weld
        machine 1 burst 200 (seam 7, 130.0 to 160.0 mm, 2027-01-08T08:03:20.000Z): removed by a repair
        machine 1 burst 1200 (seam 7, 130.0 to 160.0 mm, 2027-01-08T08:20:00.000Z): a tack weld

      """)
      == true
  })
}

test "a tack's missing samples need review, though the tack itself doesn't" with scenarios {
  with_tool(() => {
    bursts = [weld(130, 160, missing: [5]), weld(0, 290, 2000), weld(0, 290, 3000)]
    stdout = """
      Seam 7: NEEDS REVIEW
        pass 1, 96.6 to 193.3 mm: missing samples
        pass 2, 96.6 to 193.3 mm: missing samples

      Bursts: 2 in passes, 1 unassigned

      """
    expect run_on(two_pass_seam, [recorded(bursts)], options: "--tack 50")
      == CommandResult { exit_code: 1, stdout }
  })
}

test "the longest tack takes the same values as the longest stretch" with scenarios {
  value = each("0", "-1", "0.05", "429496729.5", "long")
  with_tool(() => {
    refused = run_on(two_pass_seam, [recorded(tacked_seam())], options: "--stretch {value}")
    stderr = refused.stderr.replace("--stretch", "--tack")
    expect stderr.contains("--tack")
    expect run_on(two_pass_seam, [recorded(tacked_seam())], options: "--tack {value}")
      == CommandResult { exit_code: 2, stderr }
    expect read_file("reports/summary.txt") is none
  })
}

test "a log that's given first isn't dropped" with scenarios {
  with_tool(() => {
    write_log("a.csv", ["7,105,165,2,{nine}"])
    write_log("b.csv", [])
    bytes = recorded([weld(0, 290), weld(0, 290, 200)])
    result = run_on(two_pass_seam, [bytes], options: "--repairs a.csv --repairs b.csv")
    expect result.exit_code == 2 and result.stdout == ""
    expect result.stderr.contains("--repairs was given twice")
    expect read_file("reports/summary.txt") is none
  })
}

test "no option may be given twice, however it's written, even if the values agree" with scenarios {
  (option, value) = each(
    ("--limits", "limits.csv"),
    ("--repairs", "repairs.csv"),
    ("--out", "reports"),
    ("--overlap", "20"),
    ("--stretch", "100"),
    ("--tack", "30"),
  )

  again = "{option}{each(" ", "=")}{value}"
  with_two_seams(() => {
    write_log("repairs.csv", [])
    once = "{command} --repairs repairs.csv --overlap 20 --stretch 100 --tack 30 a.wld b.wld"
    result = run_command("{once} {again}")
    expect result.exit_code == 2 and result.stdout == ""
    expect result.stderr.contains("{option} was given twice")
    expect read_file("reports/summary.txt") is none
    expect run_command(once).exit_code == 0
  })
}

// The cap stops at 128 mm just after the root's false start, and the root restarts a minute later.
fn followed_root(false_start_amps: Int, cap_amps: Int, cap_restart: Int) -> List<Burst> {
  root = [weld(0, 140), weld(128, 140, 72, false_start_amps), weld(128, 290, 135)]
  root[..] + [weld(0, 128, 50, cap_amps, 2), weld(cap_restart, 290, 200, cap_amps, 2)]
}

test "the root's false start doesn't fill a gap in the cap" with scenarios {
  with_tool(() => {
    stdout = """
      Seam 7: NEEDS REVIEW
        pass 2, 128.0 to 140.0 mm: gap

      Bursts: 5 in passes, 0 unassigned

      """
    expect run_on(two_pass_seam, [recorded(followed_root(200, 200, 140))])
      == CommandResult { exit_code: 1, stdout }
  })
}

test "the heat of the root's false start counts for the root" with scenarios {
  with_tool(() => {
    stdout = """
      Seam 7: NEEDS REVIEW
        pass 1, 96.6 to 193.3 mm: too hot at 1.249 kJ/mm

      Bursts: 5 in passes, 0 unassigned

      """
    expect run_on(limits_for([7], root_and_hotter_cap), [recorded(followed_root(700, 300, 128))])
      == CommandResult { exit_code: 1, stdout }
  })
}

test "a stutter that closes the root leaves no gap, though the cap stops near it" with scenarios {
  with_tool(() => {
    root = [weld(0, 130), weld(128, 140, 72), weld(138, 290, 135)]
    cap = [weld(0, 115, 53, machine: 2), weld(112, 290, 200, machine: 2)]
    stdout = "Seam 7: complete and within limits\n\nBursts: 5 in passes, 0 unassigned\n"
    expect run_on(two_pass_seam, [recorded(root[..] + cap)]) == CommandResult { stdout }
  })
}

test "touch-ups on the cap don't fill a gap in the root" with scenarios {
  with_tool(() => {
    root = [weld(0, 103), weld(135, 290, 66)]
    cap = [weld(0, 115, 20, machine: 2), weld(112, 290, 85, machine: 2)]
    touch_ups = [weld(103, 115, 3620), weld(115, 135, 3630)]
    stdout = """
      Seam 7: NEEDS REVIEW
        pass 1, 103.0 to 135.0 mm: gap

      Bursts: 6 in passes, 0 unassigned

      """
    expect run_on(two_pass_seam, [recorded(root[..] + cap + touch_ups)])
      == CommandResult { exit_code: 1, stdout }
  })
}

test "nor does one at the seam's end, while the cap is still burning" with scenarios {
  with_tool(() => {
    bursts = [weld(12, 290), weld(0, 290, 28, machine: 2), weld(0, 12, 75)]
    stdout = """
      Seam 7: NEEDS REVIEW
        pass 1, 0.0 to 12.0 mm: gap

      Bursts: 3 in passes, 0 unassigned

      """
    expect run_on(two_pass_seam, [recorded(bursts)]) == CommandResult { exit_code: 1, stdout }
  })
}

test "a backwards cap covers a touch-up from the millisecond it reaches the far end"
    with scenarios {
  with_tool(() => {
    // The cap comes down from 290 mm, and reaches 138 mm at 160.4 seconds.
    var bursts = List<Burst>()
    for (seam, start, past_160) in [(u32(7), 0, 400ms), (u32(8), 1000, 399ms)] {
      bursts += [weld(0, 128, start, seam: seam), weld(154, 290, start + 66, seam: seam)]
      bursts.push(weld(290, 128, start + 130, machine: 2, seam: seam))
      bursts.push(delayed(weld(154, 138, start + 160, seam: seam), past_160))
      bursts.push(weld(130, 0, start + 330, machine: 2, seam: seam))
    }

    stdout = """
      Seam 7: NEEDS REVIEW
        pass 1, 128.0 to 154.0 mm: gap
      Seam 8: NEEDS REVIEW
        pass 1, 128.0 to 138.0 mm: gap

      Bursts: 10 in passes, 0 unassigned

      """
    expect run_on(limits_for([7, 8], two_equal_passes), [recorded(bursts)])
      == CommandResult { exit_code: 1, stdout }
  })
}

test "a later row of the limits can't give a seam a shorter length" with scenarios {
  with_tool(() => {
    stderr = "weldpass: limits.csv: seam 7 has two different lengths, on line 3\n"
    expect run_on("7,80,1,0.8,1.2\n7,79.9,2,0.8,1.2\n", [recorded([weld(0, 80)])])
      == CommandResult { exit_code: 2, stderr }
    expect read_file("reports/summary.txt") is none
  })
}

// The cap is struck at 200 seconds and reaches 231 mm at 246. The root is gouged out there at 205,
// and refilled at 210. `hot_amps` is the cap's current over that length.
fn run_repaired_ahead(hot_amps: Int) -> CommandResult {
  (cap, hot) = (weld(0, 290, 200, machine: 2), weld(0, 290, 200, hot_amps))
  samples = cap.samples[..231] + hot.samples[231..262] + cap.samples[262..]
  bytes = recorded([weld(0, 290), Burst(cap.head, samples), weld(231, 262, 210)])
  run_on(two_pass_seam, [bytes], repairs: ["7,231,262,1,2027-01-08T08:03:25Z"])
}

test "a repair ahead of a burning torch leaves no gap in its pass" with scenarios {
  with_tool(() => {
    stdout = """
      Seam 7: complete and within limits

      Repairs
        seam 7, 231.0 to 262.0 mm, from pass 1, 2027-01-08T08:03:25.000Z

      Bursts: 3 in passes, 0 unassigned

      """
    expect run_repaired_ahead(200) == CommandResult { stdout }
  })
}

test "nor does it hide the hot weld that the torch then lays there" with scenarios {
  with_tool(() => {
    stdout = """
      Seam 7: NEEDS REVIEW
        pass 2, 193.3 to 290.0 mm: too hot at 1.642 kJ/mm

      Repairs
        seam 7, 231.0 to 262.0 mm, from pass 1, 2027-01-08T08:03:25.000Z

      Bursts: 3 in passes, 0 unassigned

      """
    expect run_repaired_ahead(600) == CommandResult { exit_code: 1, stdout }
  })
}
