// Puts an inspection into words: a report for each seam, and a summary of the run.
import printf
import unicode
import ./burst { Burst }
import ./heat { Stretch, Verdict }
import ./inspection { CheckedPass, Inspection, Seam, Settings }
import ./limits { Band }
import ./recording { Damage }
import ./repair { Repair }
import ./span { Span }
import ./unassigned { Unassigned }

pub data DamagedFile { name: Text, damage: Damage }

fn millimetres(tenths: Int) -> Text { "{tenths / 10}.{tenths % 10}" }

fn extent(span: Span) -> Text { "{millimetres(span.low)} to {millimetres(span.high)} mm" }

fn repair_extent(repair: Repair) -> Text {
  "{millimetres(repair.low)} to {millimetres(repair.high)} mm"
}

// In kJ/mm. A value that's outside its limits is rounded away from them, so that it looks it.
fn heat_text(stretch: Stretch, verdict: Verdict) -> Text? {
  rounding: Round = match verdict {
    :too_hot => :up
    :too_cold => :down
    else => :half_even
  }

  joules = try stretch.heat_input(rounding)
  "{joules / 1000}.{Int(joules % 1000).zero_pad(3)}"
}

fn stretch_finding(stretch: Stretch, verdict: Verdict) -> Text {
  amount = heat_text(stretch, verdict).map(text => " at {text} kJ/mm") else ""
  "{extent(stretch.span)}: {verdict.description}{amount}"
}

spec fn is_sound_pass(pass: CheckedPass) -> Bool {
  pass.gaps.is_empty() and every stretch in pass.stretches { stretch.verdict(pass.band) == :within }
}

fn pass_findings(pass: CheckedPass) -> List<Text> {
  claim result.is_empty() == is_sound_pass(pass)

  pass.gaps.map(gap => "{extent(gap)}: gap")
    + pass.flagged().map(stretch => stretch_finding(stretch, stretch.verdict(pass.band)))
}

// Whether the seam is complete and within limits, with no burst left over or lost, and no repair
// that took nothing.
spec fn is_sound(seam: Seam, damaged: [DamagedFile]) -> Bool {
  (every pass in seam.passes { is_sound_pass(pass) })
    and seam.idle_repairs.size == 0
    and (every entry in seam.unassigned { entry.reason is :duplicate | :removed | :tack })
    and (every file in damaged { file.damage is :lost_samples(_) })
}

// What someone has to look into before the seam is accepted.
fn findings(seam: Seam, damaged: [DamagedFile]) -> List<Text> {
  claim result.is_empty() == is_sound(seam, damaged)

  var lines = List<Text>()
  for layer, pass in seam.passes {
    invariant lines.is_empty() == every done in seam.passes[..layer] { is_sound_pass(done) }

    lines += pass_findings(pass).map(finding => "pass {layer + 1}, {finding}")
  }

  lines += seam.idle_repairs.map(repair => "repair, {repair_extent(repair)}: nothing to remove")

  unplaced = seam.unassigned.count(entry => not entry.reason.is_expected)
  if unplaced > 0 {
    lines.push("{unplaced.with_noun("burst", "bursts")} couldn't be placed in a pass")
  }

  if damaged.any(file => file.damage.may_hide_bursts()) {
    lines.push("a damaged recording may have held more bursts of this seam")
  }

  lines
}

pub spec fn is_all_sound(inspected: Inspection, damaged: [DamagedFile]) -> Bool {
  damaged.size == 0
    and inspected.seamless.size == 0
    and every seam in inspected.seams { is_sound(seam, damaged) }
}

// Whether the run found nothing to look into.
pub fn is_all_clear(inspected: Inspection, damaged: [DamagedFile]) -> Bool {
  claim result == is_all_sound(inspected, damaged)

  damaged.is_empty()
    and inspected.seamless.is_empty()
    and inspected.seams.all(seam => findings(seam, damaged).is_empty())
}

fn indented(lines: [Text]) -> Text { lines.map(line => "  {line}\n").join("") }

// Is empty if there are no lines.
fn section(title: Str, lines: [Text]) -> Text {
  if lines.is_empty() { "" } else { "\n{title}\n{indented(lines)}" }
}

spec fn headline(seam: Seam, damaged: [DamagedFile]) -> [u8] {
  if is_sound(seam, damaged) {
    "Seam {seam.number}: complete and within limits\n".bytes
  } else {
    "Seam {seam.number}: NEEDS REVIEW\n".bytes
  }
}

fn outcome(seam: Seam, damaged: [DamagedFile]) -> Text {
  claim headline(seam, damaged).is_prefix_of(result.bytes)

  lines = findings(seam, damaged)
  status = if lines.is_empty() { "complete and within limits" } else { "NEEDS REVIEW" }
  "Seam {seam.number}: {status}\n{indented(lines)}"
}

fn burst_table(bursts: [Burst]) -> Text {
  var rows: List<List<Text>> = [["machine", "burst", "from mm", "to mm", "started"]]
  for head in bursts.map(burst => burst.head).sorted_by(head => head.started) {
    rows.push([
      "{head.machine}",
      "{head.number}",
      millimetres(head.from),
      millimetres(head.to),
      "{head.started}",
    ])
  }

  unicode.format_table(rows, [:right, :right, :right, :right])
}

fn stretch_row(stretch: Stretch, band: Band?) -> List<Text> {
  claim result.size == 4 and (result[3] == "within limits") == (stretch.verdict(band) == :within)
  claim result[3] == stretch.verdict(band).description

  verdict = stretch.verdict(band)
  [
    millimetres(stretch.span.low),
    millimetres(stretch.span.high),
    heat_text(stretch, verdict) else "?",
    verdict.description,
  ]
}

fn stretch_table(pass: CheckedPass) -> Text {
  // Each stretch has a row, with its verdict by the pass's own limits.
  claim before unicode.format_table(cells, _) {
    cells.size == pass.stretches.size + 1 and every at, stretch in pass.stretches {
      cells[at + 1].last() is some(words) and words == stretch.verdict(pass.band).description
    }
  }

  claim last unicode.format_table returned formatted and result == formatted

  var rows: List<List<Text>> = [["from mm", "to mm", "kJ/mm", "result"]]
  for stretch in pass.stretches { rows.push(stretch_row(stretch, pass.band)) }
  unicode.format_table(rows, [:right, :right, :right])
}

fn pass_section(number: Int, pass: CheckedPass) -> Text {
  allowed = pass.band.map(band => "limits {band.min} to {band.max} kJ/mm") else "not in the limits"
  body = if pass.bursts.is_empty() {
    "No bursts.\n"
  } else {
    "{burst_table(pass.bursts)}\n{stretch_table(pass)}"
  }

  "\nPass {number} ({allowed})\n{body}"
}

fn unassigned_line(entry: Unassigned) -> Text {
  head = entry.burst.head
  place = "seam {head.seam}, {extent(entry.burst.span)}"
  "machine {head.machine} burst {head.number} ({place}, {head.started}): {entry.reason.description}"
}

fn repair_line(repair: Repair) -> Text {
  "seam {repair.seam}, {repair_extent(repair)}, from pass {repair.pass}, {repair.time}"
}

fn damage_line(file: DamagedFile) -> Text {
  description = match file.damage {
    :lost_samples(number) => "the samples of burst {number} can't be read"
    :unreadable(offset, size) =>
      "{size.with_noun("byte", "bytes")} at offset {offset} can't be read"
    :no_closing => "the end of the recording is missing"
    :wrong_count(written, found) =>
      "it should hold {Int(written).with_noun("burst", "bursts")}, but has {found}"
  }

  "{printf.replace_control_chars(file.name)}: {description}"
}

pub fn seam_report(seam: Seam, damaged: [DamagedFile], settings: Settings) -> Text {
  // A report begins "complete and within limits" if the seam is, and otherwise "NEEDS REVIEW".
  claim headline(seam, damaged).is_prefix_of(result.bytes)

  // It ends with a line for each unassigned burst, whatever the reason.
  claim result.ends_with(section("Unassigned bursts", seam.unassigned.map(unassigned_line)))

  var text = outcome(seam, damaged)
  text += "\nLength {millimetres(seam.length)} mm, "
  text += "restart overlaps up to {millimetres(settings.restart_overlap)} mm, "
  text += "stretches up to {millimetres(settings.stretch_length)} mm"
  if settings.longest_tack is some(longest) { text += ", tacks up to {millimetres(longest)} mm" }
  text += "\n"
  for layer, pass in seam.passes { text += pass_section(layer + 1, pass) }
  text += section("Repairs", seam.repairs.map(repair_line))
  text + section("Unassigned bursts", seam.unassigned.map(unassigned_line))
}

pub fn summary(inspected: Inspection, damaged: [DamagedFile]) -> Text {
  // The summary begins with each seam's outcome, in order.
  claim result.starts_with(inspected.seams.map(seam => outcome(seam, damaged)).join(""))

  placed = inspected.seams.sum(seam => seam.passes.sum(pass => pass.bursts.size))
  unassigned = inspected.seamless.size + inspected.seams.sum(seam => seam.unassigned.size)
  inspected.seams.map(seam => outcome(seam, damaged)).join("")
    + section("Unassigned bursts of no listed seam", inspected.seamless.map(unassigned_line))
    + section("Damaged recordings", damaged.map(damage_line))
    + section("Repairs", inspected.repairs.map(repair_line))
    + "\nBursts: {placed} in passes, {unassigned} unassigned\n"
}
