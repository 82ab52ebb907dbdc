// Reads a machine's recording. FORMAT.md has the layout.
import crc
import ./burst { Burst, Head, Interval, Sample }
import ./span { Distance }

const opening = "WELD\u{1}"
const head_bytes = 40
const sample_bytes = 8
const checksum_bytes = 4
const closing_bytes = 8
const no_reading = 0xffff

pub data Recording { bursts: List<Burst> = [], damage: List<Damage> = [] }

pub type Damage =
  | lost_samples(burst: u32)
  | unreadable(offset: Size, size: Size)
  | no_closing
  | wrong_count(written: u32, found: Size)

// Whether whole bursts may be gone, so that there's no telling which seams are affected.
pub fn Damage.may_hide_bursts(self) -> Bool { self is not :lost_samples(_) }

pub type NotARecording {}

// A head that passed its checksum, and where it begins in the file.
data FoundHead { offset: Size, head: Head }

// Returns what comes before the checksum at the end of `bytes`, if the two agree.
fn verified(bytes: [u8]) -> [u8]? {
  content = try bytes.slice(0, bytes.size - checksum_bytes)
  if bytes.le32(content.size) == crc.crc32(0, content) { content } else { none }
}

fn head_at(bytes: [u8], offset: Size) -> FoundHead? {
  fields = try verified(try bytes.slice(offset, offset + head_bytes))
  head = Head {
    machine: try fields.le16(4),
    number: try fields.le32(6),
    seam: try fields.le32(10),
    started: try Moment.checked_from_ms(try Int.of(try fields.le64(14))),
    interval_ms: try Interval.of(try fields.le16(22)),
    from: try Distance.of(try fields.le32(24)),
    to: try Distance.of(try fields.le32(28)),
    sample_count: try fields.le32(32),
  }

  FoundHead { offset, head }
}

fn next_head(bytes: [u8], from: Size) -> FoundHead? {
  var offset = from
  loop {
    offset += try bytes[offset..].find_bytes("BRST")
    if head_at(bytes, offset) is some(found) { return found }
    offset += 1
  }
}

fn read_sample(bytes: [u8]) -> Sample? {
  centivolts = try bytes.le16(0)
  deciamps = try bytes.le16(2)
  if centivolts == no_reading or deciamps == no_reading { return none }
  Sample { centivolts, deciamps, distance: try Distance.of(try bytes.le32(4)) }
}

fn read_samples(bytes: [u8]) -> List<Sample?> {
  claim result.size == bytes.size / sample_bytes

  List.filled_by(
    bytes.size / sample_bytes,
    i => read_sample(bytes[i * sample_bytes..][..sample_bytes]),
  )
}

// `room` ends at the next head, so a burst that was cut short can't swallow the ones after it.
// Returns how many of its bytes belong to this burst.
fn Recording.add_burst(edit self, found: FoundHead, room: [u8]) -> Size {
  size = Int(found.head.sample_count) * sample_bytes + checksum_bytes
  if size <= room.size and verified(room[..size]) is some(samples) {
    @bursts.push(Burst(found.head, read_samples(samples)))
  } else {
    @bursts.push(Burst(found.head, []))
    @damage.push(:lost_samples(found.head.number))
  }

  min(size, room.size)
}

fn Recording.skip(edit self, from: Size, to: Size) {
  if from < to { @damage.push(:unreadable(from, to - from)) }
}

// The samples' checksum doesn't cover their head, so a cut of just the right size gives a burst the
// samples of a later one. The only sign is a short count, which doesn't say which burst it was.
fn Recording.check_count(edit self, written: u32) {
  if written > @bursts.size and @damage.is_empty() {
    @bursts = @bursts.map(burst => Burst(burst.head, []))
  }

  if written != @bursts.size { @damage.push(:wrong_count(written, @bursts.size)) }
}

spec fn Recording.is_only_short(self) -> Bool {
  @damage is [:wrong_count(written, _)] and written > @bursts.size
}

// Whether each burst has all the samples that its head counts, or none and is listed as damaged.
spec fn Recording.lists_losses(self) -> Bool {
  every burst in @bursts {
    burst.samples.size == burst.head.sample_count
      or (burst.samples.size == 0 and @damage.has(:lost_samples(burst.head.number)))
  }
}

// The bytes that these bursts take up in a file.
spec fn size_of(bursts: [Burst]) -> Int { bursts.sum(burst => 44 + 8 * burst.samples.size) }

pub fn parse(bytes: [u8]) -> Recording {
  claim if succeeds {
    if result.is_only_short() {
      every burst in result.bursts { burst.samples.size == 0 }
    } else {
      result.lists_losses()
    }
  }

  // No byte is passed over in silence, and no burst that the closing counts.
  claim if succeeds and result.damage.is_empty() { bytes.size == 5 + size_of(result.bursts) + 8 }
  claim if succeeds and every damage in result.damage { damage is :lost_samples(_) } {
    bytes.le32(bytes.size - 4) is some(count) and count == result.bursts.size
  }

  if not bytes.starts_with(opening) { fail NotARecording {} }
  written = bytes[opening.size..].last_items(closing_bytes).strip_prefix("DONE")?.le32(0)
  body = if written is none { bytes } else { bytes[..bytes.size - closing_bytes] }

  var recording = Recording {}, offset = opening.size, next = next_head(body, offset)
  while next is some(found) {
    invariant offset <= body.size
      and if next is some(ahead) { offset <= ahead.offset <= body.size - head_bytes }
    invariant if recording.damage.is_empty() { offset == 5 + size_of(recording.bursts) }
    invariant every damage in recording.damage { damage is not :wrong_count(_, _) }

    recording.skip(offset, found.offset)
    offset = found.offset + head_bytes
    next = next_head(body, offset)
    offset += recording.add_burst(found, body[offset..(next?.offset else body.size)])
  }

  recording.skip(offset, body.size)
  match written {
    none => recording.damage.push(:no_closing)
    some(count) => recording.check_count(count)
  }

  recording
}
