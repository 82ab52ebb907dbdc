// These tests run the real main on a simulated machine. They try its options, the input that it
// refuses and how it saves. The main_*.tests files use these helpers to try what it reports.
import server/scenarios {
  CommandResult, check_all_or_nothing, check_concurrent, read_file, run_command, write_file,
}
import ./fixtures { recorded, weld }

// Runs `scene` on a machine that has the tool, and no files.
pub fn with_tool(scene: fn()) { scenarios.run(main, autostart: false, scene) }

// The least and the most kJ/mm of each pass. A made-up weld has 1 at 200 A, and 1.5 at 300 A.
pub const one_pass: List<Text> = ["0.8,1.2"]
pub const two_equal_passes: List<Text> = ["0.8,1.2", "0.8,1.2"]
pub const root_and_hotter_cap: List<Text> = ["0.8,1.2", "1.2,1.8"]

// The rows of limits that give each of these seams these passes.
pub fn limits_for(seams: [Int], passes: [Text], length_mm: Int = 290) -> Text {
  var rows = ""
  for seam in seams {
    for layer, band in passes { rows += "{seam},{length_mm},{layer + 1},{band}\n" }
  }

  rows
}

// What most tests are run on.
pub const two_pass_seam = limits_for([7], two_equal_passes)

fn write_limits(rows: Str) {
  write_file("limits.csv", "seam,length_mm,pass,min_kj_mm,max_kj_mm\n{rows}")
}

fn write_log(name: Str, rows: [Text]) {
  write_file(name, "seam,from_mm,to_mm,pass,time\n{rows.join("\n")}")
}

// Second 3600, by the clock of the made-up welds.
pub const nine = "2027-01-08T09:00:00Z"

// Saves the input and runs the tool on it. The recordings are 1.wld, 2.wld and so on, and it's only
// given a log if there's a list of `repairs`.
pub fn run_on(
  limit_rows: Str,
  recordings: [List<u8>],
  repairs: [Text]? = none,
  options: Str = "",
  out: Str = "reports",
) -> CommandResult {
  write_limits(limit_rows)
  var arguments = "--limits limits.csv --out {out} {options}"
  if repairs is some(rows) {
    write_log("repairs.csv", rows)
    arguments += " --repairs repairs.csv"
  }

  for at, bytes in recordings {
    write_file("{at + 1}.wld", bytes)
    arguments += " {at + 1}.wld"
  }

  run_command(arguments)
}

// For tests of the command line. Between them, a.wld and b.wld hold both passes of seam 7, and the
// one of seam 8.
pub fn with_two_seams(scene: fn()) {
  with_tool(() => {
    write_limits("7,200,1,0.8,1.2\n7,200,2,1.3,1.7\n8,50,1,0.8,1.2\n")
    write_file("a.wld", recorded([weld(0, 120), weld(200, 0, 600, amps: 300)]))
    write_file("b.wld", recorded([
      weld(110, 200, 60, machine: 2),
      weld(0, 50, 90, machine: 2, seam: 8),
    ]))
    scene()
  })
}

pub const command = "--limits limits.csv --out reports"

test "a pass is assembled across machines, and each seam gets a file" with scenarios {
  with_two_seams(() => {
    summary = """
      Seam 7: complete and within limits
      Seam 8: complete and within limits

      Bursts: 4 in passes, 0 unassigned

      """
    expect run_command("{command} a.wld b.wld") == CommandResult { stdout: summary }
    expect read_file("reports/summary.txt") == summary
    expect read_file("reports/seam-7.txt")?.contains("100.0  200.0  1.000  within limits") == true
    expect read_file("reports/seam-8.txt")?.contains("0.0   50.0  1.000  within limits") == true
  })
}

const example_limits: [u8] = embed "../examples/limits.csv"
const example_one: [u8] = embed "../examples/machine-1.wld"
const example_two: [u8] = embed "../examples/machine-2.wld"

test "the example recordings hold these bursts" {
  expect example_one == recorded([
    weld(0, 220, 0, seam: 101),
    weld(400, 0, 600, amps: 300, seam: 101),
    weld(0, 100, 900, seam: 102),
    weld(115, 300, 960, seam: 102),
  ])

  expect example_two == recorded([
    weld(0, 30, 30, machine: 2, seam: 0),
    weld(210, 400, 120, machine: 2, seam: 101),
    weld(0, 200, 1500, amps: 300, machine: 2, seam: 102, missing: [40, 41]),
    weld(195, 300, 1560, amps: 400, machine: 2, seam: 102),
  ])
}

test "the README's example" with scenarios {
  with_tool(() => {
    write_file("limits.csv", example_limits)
    write_file("a.wld", example_one)
    write_file("b.wld", example_two)
    stdout = """
      Seam 101: complete and within limits
      Seam 102: NEEDS REVIEW
        pass 1, 100.0 to 115.0 mm: gap
        pass 2, 0.0 to 100.0 mm: missing samples
        pass 2, 200.0 to 300.0 mm: too hot at 2.000 kJ/mm

      Unassigned bursts of no listed seam
        machine 2 burst 30 (seam 0, 0.0 to 30.0 mm, 2027-01-08T08:00:30.000Z): no seam number was entered

      Bursts: 7 in passes, 1 unassigned

      """
    expect run_command("{command} a.wld b.wld") == CommandResult { exit_code: 1, stdout }
  })
}

test "the overlap and the stretch can be chosen" with scenarios {
  (option, line) = each(
    ("--stretch 20", "100.0  120.0  1.000  within limits"),
    ("--overlap 9.9", "pass 3, 0.0 to 100.0 mm: no limits at 1.500 kJ/mm"),
  )

  with_two_seams(() => {
    _ = run_command("{command} {option} a.wld b.wld")
    expect read_file("reports/seam-7.txt")?.contains(line) == true
  })
}

test "no option may be given twice, however it's written, even if the values agree" with scenarios {
  (option, value) = each(
    ("--limits", "limits.csv"),
    ("--repairs", "repairs.csv"),
    ("--out", "reports"),
    ("--overlap", "20"),
    ("--stretch", "100"),
    ("--tack", "30"),
  )

  again = "{option}{each(" ", "=")}{value}"
  with_two_seams(() => {
    write_log("repairs.csv", [])
    once = "{command} --repairs repairs.csv --overlap 20 --stretch 100 --tack 30 a.wld b.wld"
    result = run_command("{once} {again}")
    expect result.exit_code == 2 and result.stdout == ""
    expect result.stderr.contains("{option} was given twice")
    expect read_file("reports/summary.txt") is none
    expect run_command(once).exit_code == 0
  })
}

test "a log that's given first isn't dropped" with scenarios {
  with_tool(() => {
    write_log("a.csv", ["7,105,165,2,{nine}"])
    write_log("b.csv", [])
    bytes = recorded([weld(0, 290), weld(0, 290, 200)])
    result = run_on(two_pass_seam, [bytes], options: "--repairs a.csv --repairs b.csv")
    expect result.exit_code == 2 and result.stdout == ""
    expect result.stderr.contains("--repairs was given twice")
    expect read_file("reports/summary.txt") is none
  })
}

test "input that can't be used stops the run before it writes" with scenarios {
  (arguments, message) = each(
    ("{command} a.wld c.wld", "c.wld: no such file or folder"),
    ("{command} limits.csv", "limits.csv: not a weld recording of version 1"),
    ("--limits empty.csv --out reports a.wld", "empty.csv: no seams are listed"),
  )

  with_two_seams(() => {
    write_file("empty.csv", "")
    expect run_command(arguments) == CommandResult { exit_code: 2, stderr: "weldpass: {message}\n" }
    expect read_file("reports/summary.txt") is none
  })
}

test "a later row of the limits can't give a seam a shorter length" with scenarios {
  with_tool(() => {
    stderr = "weldpass: limits.csv: seam 7 has two different lengths, on line 3\n"
    expect run_on("7,80,1,0.8,1.2\n7,79.9,2,0.8,1.2\n", [recorded([weld(0, 80)])])
      == CommandResult { exit_code: 2, stderr }
    expect read_file("reports/summary.txt") is none
  })
}

test "a log that can't be used stops the run before it writes" with scenarios {
  with_tool(() => {
    (rows, bytes) = (limits_for([7], one_pass), recorded([weld(0, 290)]))
    expect run_on(rows, [bytes], options: "--repairs lost.csv")
      == CommandResult { exit_code: 2, stderr: "weldpass: lost.csv: no such file or folder\n" }
    stderr = "weldpass: repairs.csv: seam 9 isn't in the limits, on line 3\n"
    expect run_on(rows, [bytes], repairs: ["7,105,165,1,{nine}", "9,105,165,1,{nine}"])
      == CommandResult { exit_code: 2, stderr }
    expect read_file("reports/summary.txt") is none
  })
}

test "earlier reports are never overwritten" with scenarios {
  with_two_seams(() => {
    first = run_command("{command} a.wld b.wld")
    stderr = "weldpass: can't save the reports in reports: it has to be a new or empty folder\n"
    expect run_command("{command} a.wld") == CommandResult { exit_code: 3, stderr }
    expect read_file("reports/summary.txt") == first.stdout
  })
}

test "a file that's named as the folder, or is in it, is left alone" with scenarios {
  out = each("kept", "kept/notes.txt")
  with_two_seams(() => {
    write_file("kept/notes.txt", "mine")
    expect run_command("--limits limits.csv --out {out} a.wld").exit_code == 3
    expect read_file("kept/notes.txt") == "mine"
    expect read_file("kept/summary.txt") is none
  })
}

test "whatever fails, all of the reports are written or none" with scenarios {
  with_two_seams(() => check_all_or_nothing("{command} a.wld b.wld"))
}

test "two runs at once don't mix their reports" with scenarios {
  with_two_seams(() => check_concurrent("{command} a.wld b.wld", "{command} a.wld", busy: [
    "busy", "in progress",
  ]))
}
