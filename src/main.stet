// weldpass --limits FILE [--repairs FILE] --out FOLDER RECORDING...
import cli
import file_trees
import io
import system
import ./burst { Burst }
import ./inspection { Inspection, Settings }
import ./limits { Millimetres, SeamLimits }
import ./recording
import ./repair { Repair }
import ./repair_log
import ./report { DamagedFile }

// Nothing is written but the one folder of reports.
claim never uses files except [
  files.read,
  file_trees.save_tree_with,
  file_trees.TreeWriter.add_file,
]

// Groups the bursts in welding machines' recordings into passes, and checks their heat input.
data Options {
  limits: cli.File,            // the department's limits, as CSV
  repairs: cli.File?,          // the log of lengths that were gouged out, as CSV
  out: cli.File,               // a new or empty folder for the reports
  overlap: Overlap = 20,       // the longest overlap that's a restart and not a new layer
  stretch: Millimetres = 100,  // the longest stretch that heat input is averaged over
  tack: Millimetres?,          // the longest tack, to set tack welds aside
  recordings: Recordings,
}

type Overlap = Decimal(1) where 0 <= it <= 429_496_729.4, "must be from 0 to 429496729.4"
type Recordings = List<cli.File> where it.size > 0

Options is cli.Cli {
  limits as "--limits FILE",
  repairs as "--repairs FILE",
  out as "--out FOLDER",
  overlap as "--overlap MM",
  stretch as "--stretch MM",
  tack as "--tack MM",
  recordings as "RECORDING"
}

// Each holds the message for the user.
type Failure = bad_input(Text) | write_failed(Text)

fn read_limits(file: cli.File) -> Map<u32, SeamLimits> {
  text = io.read_text(file.path()) catch e { fail Failure.bad_input(e.unquoted()) }
  limits.parse(text) catch e { fail Failure.bad_input("{file.text()}: {e.message}") }
}

fn read_repairs(log: cli.File?, allowed: Map<u32, SeamLimits>) -> List<Repair> {
  file = log else return []
  text = io.read_text(file.path()) catch e { fail Failure.bad_input(e.unquoted()) }
  repair_log.parse(text, allowed) catch e { fail Failure.bad_input("{file.text()}: {e.message}") }
}

fn read_recordings(files: [cli.File]) -> (List<Burst>, List<DamagedFile>) {
  var bursts = List<Burst>(), damaged = List<DamagedFile>()
  for file in files {
    bytes = io.read(file.path()) catch e { fail Failure.bad_input(e.unquoted()) }
    parsed = recording.parse(bytes) catch recording.NotARecording(_) {
      fail Failure.bad_input("{file.text()}: not a weld recording of version 1")
    }

    bursts += parsed.bursts
    damaged += parsed.damage.map(damage => DamagedFile { name: file.text(), damage })
  }

  (bursts, damaged)
}

// The folder appears whole or not at all, so it never mixes the reports of two runs.
fn save_reports(folder: Path, inspected: Inspection, damaged: [DamagedFile], settings: Settings) {
  options = system.TreeOptions {
    max_total_bytes: Size.largest(),
    max_entries: Size.largest(),
    mode: 0o666,
    allow_empty_target: true,
  }

  file_trees.save_tree_with(folder, options, (edit tree) => {
    tree.add_file("summary.txt", add => add(report.summary(inspected, damaged)))
    for seam in inspected.seams {
      tree.add_file(
        "seam-{seam.number}.txt",
        add => add(report.seam_report(seam, damaged, settings)),
      )
    }
  })
}

// Returns whether there's nothing to look into.
fn run(options: Options) -> Bool {
  // What's inspected is what was read, with the options that were given.
  claim before inspection.inspect(given, limits_used, used, repairs_used) {
    used.restart_overlap == options.overlap.units
      and used.stretch_length == options.stretch.units
      and used.longest_tack == options.tack?.units
      and (last read_limits returned read and identical(read, limits_used))
      and (last read_repairs returned logged and logged == repairs_used)
      and (last read_recordings returned found and found.0 == given)
  }

  // The reports and the result are those of that inspection, and of all the damage that was found.
  claim before save_reports(_, saved, saved_damage, _) {
    (last inspection.inspect returned checked and identical(checked, saved))
      and (last read_recordings returned found and found.1 == saved_damage)
  }

  claim if succeeds {
    last save_reports(_, saved, saved_damage, _) returned _
      and result == report.is_all_sound(saved, saved_damage)
  }

  settings = Settings {
    restart_overlap: options.overlap.units,
    stretch_length: options.stretch.units,
    longest_tack: options.tack?.units,
  }

  allowed = read_limits(options.limits)
  repairs = read_repairs(options.repairs, allowed)
  (bursts, damaged) = read_recordings(options.recordings)
  inspected = inspection.inspect(bursts, allowed, settings, repairs)
  save_reports(options.out.path(), inspected, damaged, settings) catch e {
    reason: Text = if e.code == "exists" { "it has to be a new or empty folder" } else { "{e}" }
    fail Failure.write_failed("can't save the reports in {options.out.text()}: {reason}")
  }

  io.with_stdout(add => add(report.summary(inspected, damaged))) catch e {
    fail Failure.write_failed("the reports are saved, but the summary can't be printed: {e}")
  }

  report.is_all_clear(inspected, damaged)
}

fn report_error(exit_code: u8, message: Str) -> u8 {
  io.report(exit_code, "weldpass: {system.unquoted_line(message)}")
}

fn main() -> u8 {
  // Once it has begun a run, it exits with 0 if all is well, and 1 if something needs review.
  claim every run returned is_clear {
    result == if is_clear { 0 } else { 1 }
  }

  claim if run failed _ { result >= 2 }
  claim after cli.read(_, _, _, _, _) returned _ { run called }

  options = cli.read<Options>("weldpass", reject_repeats: true) catch e { return cli.report(e) }
  is_all_clear = run(options) catch failure {
    return match failure {
      :bad_input(message) => report_error(2, message)
      :write_failed(message) => report_error(3, message)
    }
  }

  if is_all_clear { 0 } else { 1 }
}
