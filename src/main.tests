// These tests run the real main on a simulated machine.
import server/scenarios {
  CommandResult, check_all_or_nothing, check_concurrent, read_file, run_command, write_file,
}
import ./burst { Head, Sample }
import ./fixtures { recorded, weld }

// Between them, a.wld and b.wld hold both passes of seam 7, and the one of seam 8.
fn with_tool(scene: fn()) {
  scenarios.run(main, autostart: false, () => {
    write_file(
      "limits.csv",
      "seam,length_mm,pass,min_kj_mm,max_kj_mm\n7,200,1,0.8,1.2\n7,200,2,1.3,1.7\n8,50,1,0.8,1.2\n",
    )
    write_file("a.wld", recorded([weld(0, 120), weld(200, 0, 600, amps: 300)]))
    write_file("b.wld", recorded([
      weld(110, 200, 60, machine: 2),
      weld(0, 50, 90, machine: 2, seam: 8),
    ]))
    scene()
  })
}

const command = "--limits limits.csv --out reports"

test "a pass is assembled across machines, and each seam gets a file" with scenarios {
  with_tool(() => {
    summary = """
      Seam 7: complete and within limits
      Seam 8: complete and within limits

      Bursts: 4 in passes, 0 unassigned

      """
    expect run_command("{command} a.wld b.wld") == CommandResult { stdout: summary }
    expect read_file("reports/summary.txt") == summary
    expect read_file("reports/seam-7.txt")?.contains("100.0  200.0  1.000  within limits") == true
    expect read_file("reports/seam-8.txt")?.contains("0.0   50.0  1.000  within limits") == true
  })
}

test "a recording that's left out shows as gaps" with scenarios {
  with_tool(() => {
    summary = """
      Seam 7: NEEDS REVIEW
        pass 1, 120.0 to 200.0 mm: gap
      Seam 8: NEEDS REVIEW
        pass 1, 0.0 to 50.0 mm: gap

      Bursts: 2 in passes, 0 unassigned

      """
    expect run_command("{command} a.wld") == CommandResult { exit_code: 1, stdout: summary }
  })
}

test "damage to any recording is listed, and needs review" with scenarios {
  files = each("a.wld b.wld c.wld", "c.wld a.wld b.wld")
  with_tool(() => {
    // This copy of a burst of a.wld has lost its samples, so no seam is the worse for it.
    var bytes = recorded([weld(0, 120)])
    bytes[50] ^= 1
    write_file("c.wld", bytes)
    stdout = """
      Seam 7: complete and within limits
      Seam 8: complete and within limits

      Damaged recordings
        c.wld: the samples of burst 0 can't be read

      Bursts: 4 in passes, 1 unassigned

      """
    expect run_command("{command} {files}") == CommandResult { exit_code: 1, stdout }
  })
}

test "a recording that's cut off puts every seam's own report in doubt" with scenarios {
  with_tool(() => {
    write_file("c.wld", recorded([])[..5])
    expect run_command("{command} a.wld c.wld b.wld").exit_code == 1
    for seam in [7, 8] {
      doubt = "Seam {seam}: NEEDS REVIEW\n  a damaged recording may have held more bursts"
      expect read_file("reports/seam-{seam}.txt")?.starts_with(doubt) == true
    }
  })
}

test "the overlap and the stretch can be chosen" with scenarios {
  (option, line) = each(
    ("--stretch 20", "100.0  120.0  1.000  within limits"),
    ("--overlap 9.9", "pass 3, 0.0 to 100.0 mm: no limits at 1.500 kJ/mm"),
  )

  with_tool(() => {
    _ = run_command("{command} {option} a.wld b.wld")
    expect read_file("reports/seam-7.txt")?.contains(line) == true
  })
}

test "input that can't be used stops the run before it writes" with scenarios {
  (arguments, message) = each(
    ("{command} a.wld c.wld", "c.wld: no such file or folder"),
    ("{command} limits.csv", "limits.csv: not a weld recording of version 1"),
    ("--limits empty.csv --out reports a.wld", "empty.csv: no seams are listed"),
  )

  with_tool(() => {
    write_file("empty.csv", "")
    expect run_command(arguments) == CommandResult { exit_code: 2, stderr: "weldpass: {message}\n" }
    expect read_file("reports/summary.txt") is none
  })
}

test "earlier reports are never overwritten" with scenarios {
  with_tool(() => {
    first = run_command("{command} a.wld b.wld")
    stderr = "weldpass: can't save the reports in reports: it has to be a new or empty folder\n"
    expect run_command("{command} a.wld") == CommandResult { exit_code: 3, stderr }
    expect read_file("reports/summary.txt") == first.stdout
  })
}

test "a file that's named as the folder, or is in it, is left alone" with scenarios {
  out = each("kept", "kept/notes.txt")
  with_tool(() => {
    write_file("kept/notes.txt", "mine")
    expect run_command("--limits limits.csv --out {out} a.wld").exit_code == 3
    expect read_file("kept/notes.txt") == "mine"
    expect read_file("kept/summary.txt") is none
  })
}

test "whatever fails, all of the reports are written or none" with scenarios {
  with_tool(() => check_all_or_nothing("{command} a.wld b.wld"))
}

test "two runs at once don't mix their reports" with scenarios {
  with_tool(() => check_concurrent("{command} a.wld b.wld", "{command} a.wld", busy: [
    "busy", "in progress",
  ]))
}

const example_limits: [u8] = embed "../examples/limits.csv"
const example_one: [u8] = embed "../examples/machine-1.wld"
const example_two: [u8] = embed "../examples/machine-2.wld"

test "the example recordings hold these bursts" {
  expect example_one == recorded([
    weld(0, 220, 0, seam: 101),
    weld(400, 0, 600, amps: 300, seam: 101),
    weld(0, 100, 900, seam: 102),
    weld(115, 300, 960, seam: 102),
  ])

  expect example_two == recorded([
    weld(0, 30, 30, machine: 2, seam: 0),
    weld(210, 400, 120, machine: 2, seam: 101),
    weld(0, 200, 1500, amps: 300, machine: 2, seam: 102, missing: [40, 41]),
    weld(195, 300, 1560, amps: 400, machine: 2, seam: 102),
  ])
}

test "the README's example" with scenarios {
  with_tool(() => {
    write_file("limits.csv", example_limits)
    write_file("a.wld", example_one)
    write_file("b.wld", example_two)
    stdout = """
      Seam 101: complete and within limits
      Seam 102: NEEDS REVIEW
        pass 1, 100.0 to 115.0 mm: gap
        pass 2, 0.0 to 100.0 mm: missing samples
        pass 2, 200.0 to 300.0 mm: too hot at 2.000 kJ/mm

      Unassigned bursts of no listed seam
        machine 2 burst 30 (seam 0, 0.0 to 30.0 mm, 2027-01-08T08:00:30.000Z): no seam number was entered

      Bursts: 7 in passes, 1 unassigned

      """
    expect run_command("{command} a.wld b.wld") == CommandResult { exit_code: 1, stdout }
  })
}

test "a burst that's recorded under two seams completes neither" with scenarios {
  with_tool(() => {
    write_file("limits.csv", "seam,length_mm,pass,min_kj_mm,max_kj_mm\n7,50,1,1,1\n8,50,1,1,1\n")
    write_file("c.wld", recorded([weld(0, 50, 90, machine: 2, seam: 7)]))
    write_file("d.wld", recorded([weld(0, 50, 90, machine: 2, seam: 8)]))
    stdout = """
      Seam 7: NEEDS REVIEW
        pass 1, 0.0 to 50.0 mm: gap
        1 burst couldn't be placed in a pass
      Seam 8: NEEDS REVIEW
        pass 1, 0.0 to 50.0 mm: gap
        1 burst couldn't be placed in a pass

      Bursts: 0 in passes, 2 unassigned

      """
    expect run_command("{command} c.wld d.wld") == CommandResult { exit_code: 1, stdout }
    for seam in [7, 8] {
      name = "machine 2 burst 90 (seam {seam}, 0.0 to 50.0 mm, 2027-01-08T08:01:30.000Z)"
      line = "  {name}: a copy of it names another seam\n"
      expect read_file("reports/seam-{seam}.txt")?.ends_with(line) == true
    }
  })
}

// Runs the tool on these rows of limits, with a file for each recording.
fn run_on(rows: Str, recordings: [List<u8>]) -> CommandResult {
  write_file("limits.csv", "seam,length_mm,pass,min_kj_mm,max_kj_mm\n{rows}")
  names = List.filled_by(recordings.size, i => "{i + 1}.wld")
  for i, name in names { write_file(name, recordings[i]) }
  run_command("{command} {names.join(" ")}")
}

test "a repair across a stutter in the cap doesn't hide the root's gap" with scenarios {
  with_tool(() => {
    root = [weld(0, 110), weld(135, 290, 70)]
    cap = [weld(0, 115, 400), weld(112, 130, 460), weld(128, 290, 530)]
    repair = weld(105, 140, 1200)
    false_start = [
      weld(0, 115, 2000, seam: 8),
      weld(112, 130, 2070, seam: 8),
      weld(105, 290, 2140, seam: 8),
    ]

    stdout = """
      Seam 7: NEEDS REVIEW
        pass 1, 110.0 to 135.0 mm: gap
        1 burst couldn't be placed in a pass
      Seam 8: complete and within limits

      Bursts: 8 in passes, 1 unassigned

      """
    rows = "7,290,1,0.8,1.2\n7,290,2,0.8,1.2\n8,290,1,0.8,1.4\n"
    expect run_on(rows, [recorded(root[..] + cap + [repair] + false_start)])
      == CommandResult { exit_code: 1, stdout }
    expect read_file("reports/seam-7.txt")?.ends_with("): lies on top of a higher pass\n") == true
  })
}

test "a restart neither warms a cold weld nor overheats a sound one" with scenarios {
  with_tool(() => {
    cold = [weld(0, 55, amps: 140), weld(35, 80, 70, amps: 140)]
    sound = [weld(0, 55, 400, amps: 220, seam: 8), weld(35, 80, 470, amps: 220, seam: 8)]
    stdout = """
      Seam 7: NEEDS REVIEW
        pass 1, 0.0 to 80.0 mm: too cold at 0.700 kJ/mm
      Seam 8: complete and within limits

      Bursts: 4 in passes, 0 unassigned

      """
    expect run_on("7,80,1,0.8,1.2\n8,80,1,0.8,1.2\n", [recorded(cold[..] + sound)])
      == CommandResult { exit_code: 1, stdout }
    expect read_file("reports/seam-8.txt")?.contains("80.0  1.100  within limits") == true
  })
}

test "travel with the arc out needs review, and a pause with it out doesn't" with scenarios {
  with_tool(() => {
    crossing = weld(0, 290, arc_out: List.filled_by(15, i => 115 + i))
    steady = weld(0, 80, 400, seam: 8)
    var samples = copy steady.samples.value
    samples.insert(63, Sample { centivolts: 2500, deciamps: 0, distance: 630 })
    stdout = """
      Seam 7: NEEDS REVIEW
        pass 1, 96.6 to 193.3 mm: arc out
      Seam 8: complete and within limits

      Bursts: 2 in passes, 0 unassigned

      """
    bytes = recorded([crossing, Burst(steady.head, samples)])
    expect run_on("7,290,1,0.8,1.2\n8,80,1,0.8,1.2\n", [bytes])
      == CommandResult { exit_code: 1, stdout }
    expect read_file("reports/seam-7.txt")?.contains("96.6  193.3      ?  arc out\n") == true
  })
}

test "a burst that's exported again with a corrected time isn't a second pass" with scenarios {
  with_tool(() => {
    burst = weld(0, 80)
    corrected = Burst(Head { ..burst.head, started: burst.head.started + 1h }, burst.samples.value)
    stdout = """
      Seam 7: NEEDS REVIEW
        pass 2, 0.0 to 80.0 mm: gap
        1 burst couldn't be placed in a pass

      Bursts: 1 in passes, 1 unassigned

      """
    expect run_on("7,80,1,0.8,1.2\n7,80,2,0.8,1.2\n", [recorded([burst]), recorded([corrected])])
      == CommandResult { exit_code: 1, stdout }
  })
}

test "a burst isn't judged by the next one's samples" with scenarios {
  with_tool(() => {
    // The root is too hot. Its samples are cut out, along with the cap's head.
    var bytes = recorded([weld(0, 80, amps: 400), weld(0, 80, 400)])
    bytes.remove_range(45, 45 + 80 * 8 + 4 + 40)
    stdout = """
      Seam 7: NEEDS REVIEW
        pass 1, 0.0 to 80.0 mm: missing samples
        pass 2, 0.0 to 80.0 mm: gap
        a damaged recording may have held more bursts of this seam

      Damaged recordings
        1.wld: it should hold 2 bursts, but has 1

      Bursts: 1 in passes, 0 unassigned

      """
    expect run_on("7,80,1,0.8,1.2\n7,80,2,0.8,1.2\n", [bytes])
      == CommandResult { exit_code: 1, stdout }
  })
}

test "a cold stretch is too cold in the summary and in its row" with scenarios {
  with_tool(() => {
    stdout = """
      Seam 7: NEEDS REVIEW
        pass 1, 0.0 to 80.0 mm: too cold at 0.500 kJ/mm

      Bursts: 1 in passes, 0 unassigned

      """
    expect run_on("7,80,1,0.8,1.2\n", [recorded([weld(0, 80, amps: 100)])])
      == CommandResult { exit_code: 1, stdout }
    expect read_file("reports/seam-7.txt")?.ends_with("0.0   80.0  0.500  too cold\n") == true
  })
}

test "a leader who restarts long after the follower struck is still underneath" with scenarios {
  with_tool(() => {
    leader = [weld(0, 160), weld(160, 290, 95)]

    // At a quarter of the leader's speed, this is 75 seconds along when the leader restarts.
    quick = weld(0, 290, 20, amps: 75, machine: 2)
    follower = Burst(Head { ..quick.head, interval_ms: 800 }, quick.samples.value)
    stdout = "Seam 7: complete and within limits\n\nBursts: 3 in passes, 0 unassigned\n"
    expect run_on("7,290,1,0.8,1.2\n7,290,2,1.2,1.8\n", [recorded(leader), recorded([follower])])
      == CommandResult { stdout }
  })
}
