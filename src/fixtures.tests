// Made-up welds for the tests, and a writer of recordings.
import crc
import ./burst { Burst, Head, Sample }
import ./repair { Repair }

const first_second = 1_799_395_200

// The second that `time` falls in, by the clock of these welds.
pub fn second_of(time: Moment) -> Int { time.seconds() - first_second }

// A steady burst at 5 mm/s, with a sample for each millimetre. Distances are in millimetres. At
// 25 V and 200 A, its heat input is 1 kJ/mm. `missing` and `arc_out` list samples by position. Its
// number is its second, so two that one machine strikes in the same second are copies.
pub fn weld(
  from: Int,
  to: Int,
  second: Int = 0,
  amps: Int = 200,
  machine: u16 = 1,
  seam: u32 = 7,
  missing: [Int] = [],
  arc_out: [Int] = [],
) -> Burst {
  head = Head {
    machine,
    number: u32(second),
    seam,
    started: Moment.from_seconds(first_second + second),
    interval_ms: 200,
    from: from * 10,
    to: to * 10,
    sample_count: u32(max((to - from).abs(), 1)),
  }

  var samples = List<Sample?>()
  for i in 0..Int(head.sample_count) {
    distance = (from + (i + 1) * (to - from).sign()) * 10
    deciamps = if arc_out.has(i) { 0 } else { u16(amps * 10) }
    sample = Sample { centivolts: 2500, deciamps, distance }
    samples.push(if missing.has(i) { none } else { sample })
  }

  Burst(head, samples)
}

// The same burst, struck this much later.
pub fn delayed(burst: Burst, delay: Duration) -> Burst {
  Burst(Head { ..burst.head, started: burst.head.started + delay }, burst.samples.value)
}

// A repair, with the same units and clock as `weld`.
pub fn gouge(from: Int, to: Int, pass: Int, second: Int, seam: u32 = 7) -> Repair {
  time = Moment.from_seconds(first_second + second)
  Repair { seam, low: from * 10, high: to * 10, pass, time }
}

pub fn with_checksum(take bytes: List<u8>) -> List<u8> {
  bytes.put_le32(crc.crc32(0, bytes))
  bytes
}

fn head_bytes(burst: Burst) -> List<u8> {
  var bytes = copy "BRST".bytes
  bytes.put_le16(burst.head.machine)
  bytes.put_le32(burst.head.number)
  bytes.put_le32(burst.head.seam)
  bytes.put_le64(u64(burst.head.started.ms()))
  bytes.put_le16(burst.head.interval_ms)
  bytes.put_le32(u32(burst.head.from))
  bytes.put_le32(u32(burst.head.to))
  bytes.put_le32(u32(burst.samples.size))
  with_checksum(bytes)
}

fn sample_bytes(burst: Burst) -> List<u8> {
  var bytes = List<u8>()
  for sample in burst.samples.value {
    bytes.put_le16(sample?.centivolts else 0xffff)
    bytes.put_le16(sample?.deciamps else 0xffff)
    bytes.put_le32(if sample is some(known) { u32(known.distance) } else { 0xffff_ffff })
  }

  with_checksum(bytes)
}

pub fn recorded(bursts: [Burst]) -> List<u8> {
  var bytes = copy "WELD\u{1}".bytes
  for burst in bursts { bytes += head_bytes(burst) + sample_bytes(burst) }
  bytes.extend("DONE")
  bytes.put_le32(u32(bursts.size))
  bytes
}
