import ./fixtures { recorded, weld, with_checksum }

// Each takes 68 bytes, and the first begins at byte 5.
fn three_bursts() -> List<Burst> { [weld(0, 3, 1), weld(3, 6, 2, missing: [1]), weld(9, 6, 3)] }

test "a recording reads back as it was written" (parts: List<(Head, List<Sample?>)>) {
  // The format counts whole milliseconds from 1970, and a reading with every bit set is missing.
  bursts = parts.map(((head, drawn)) => {
    samples = drawn.filter(sample => sample?.centivolts != 0xffff and sample?.deciamps != 0xffff)
    started = Moment.from_ms(max(head.started.ms(), 0))
    Burst(Head { ..head, started, sample_count: u32(samples.size) }, samples)
  })

  expect parse(recorded(bursts)) == Recording { bursts }
}

test "other files and other versions are refused" {
  expect parse(each("", "WELD", "WELD\u{2}", "seam,pass\n")) fails NotARecording {}
}

test "a sample is missing if any of its readings is" {
  expect read_sample([1, 0, 2, 0, 3, 0, 0, 0]) == Sample { centivolts: 1, deciamps: 2, distance: 3 }
  expect read_sample([255, 255, 2, 0, 3, 0, 0, 0]) is none
  expect read_sample([1, 0, 255, 255, 3, 0, 0, 0]) is none
  expect read_sample([1, 0, 2, 0, 255, 255, 255, 255]) is none
}

test "a burst whose samples are cut short keeps its head, and spares the next burst" {
  var bursts = three_bursts(), bytes = recorded(bursts)
  bytes.remove_range(50, 73)
  bursts[0] = Burst(bursts[0].head, [])
  expect parse(bytes) == Recording { bursts, damage: [:lost_samples(1)] }
}

test "a damaged head loses only its own burst" {
  var bytes = recorded(three_bursts())
  bytes[each(5..45)] ^= 1
  expect parse(bytes)
    == Recording { bursts: three_bursts()[1..], damage: [:unreadable(5, 68), :wrong_count(3, 2)] }
}

test "a head with an impossible time, interval or distance is damaged, whatever its checksum" {
  bytes = recorded([weld(0, 3)])
  (from, to, byte) = each((14, 22, 255), (14, 21, 255), (22, 24, 0), (24, 28, 255), (28, 32, 255))
  var head = copy bytes[5..41]
  for i in from..to { head[i] = u8(byte) }
  expect parse(concat([bytes[..5], with_checksum(head), bytes[45..]]))
    == Recording { damage: [:unreadable(5, 68), :wrong_count(1, 0)] }
}

test "a changed byte is always noticed, and never read as data" {
  bursts = three_bursts()
  for at in 5..recorded(bursts).size {
    for bit in 0..8 {
      var bytes = recorded(bursts)
      bytes[at] ^= u8(1 << bit)
      recording = parse(bytes)
      expect not recording.damage.is_empty()
      expect recording.bursts.all(found => {
        bursts.any(burst => found == burst or found == Burst(burst.head, []))
      })
    }
  }
}

test "a file that's cut off anywhere is noticed, and keeps its whole bursts" {
  bytes = recorded(three_bursts())
  for size in 5..bytes.size {
    recording = parse(bytes[..size])
    whole = (size - 5) / 68
    expect recording.damage.has(:no_closing)
    expect recording.bursts[..whole] == three_bursts()[..whole]
  }
}

// What a bad disk or a bad transfer may do to a file.
type Harm = overwrite(at: u8, byte: u8) | drop(at: u8, size: u8) | repeat(at: u8, size: u8)

fn harmed(whole: [u8], harms: [Harm]) -> List<u8> {
  var bytes = copy whole[5..]
  for harm in harms {
    match harm {
      :overwrite(at, byte) => if at < bytes.size { bytes[at] = byte }
      :drop(at, size) =>
        bytes = concat([bytes.first_items(at), bytes[min(Int(at) + size, bytes.size)..]])
      :repeat(at, size) =>
        bytes = concat([bytes.first_items(Int(at) + size), bytes[min(at, bytes.size)..]])
    }
  }

  concat([whole[..5], bytes])
}

test "any mix of damage is noticed, and never read as data" (harms: List<Harm>) {
  // Bursts of the same size are in the next test.
  bursts = [weld(0, 3, 1), weld(3, 7, 2, missing: [1]), weld(12, 7, 3)]
  bytes = harmed(recorded(bursts), harms)
  recording = parse(bytes)
  expect recording.damage.is_empty() == (bytes == recorded(recording.bursts))
  expect recording.bursts.all(found => {
    bursts.any(burst => found == burst or found == Burst(burst.head, []))
  })
}

// The format doesn't tie samples to their head, so only the count shows this.
test "if a short count is the only damage, every burst is kept with no samples" {
  (bytes, bursts) = (recorded(three_bursts()), three_bursts())
  expect parse(harmed(bytes, [:drop(40, 68)])) == Recording {
    bursts: [Burst(bursts[0].head, []), Burst(bursts[2].head, [])],
    damage: [:wrong_count(3, 2)],
  }
}

test "a recording with more bursts than it counts keeps their samples" {
  (bytes, bursts) = (recorded(three_bursts()), three_bursts())
  expect parse(harmed(bytes, [:repeat(0, 68)]))
    == Recording { bursts: bursts[..1] + bursts, damage: [:wrong_count(3, 4)] }
}

test "no cut, of any place or size, leaves a burst with samples that aren't its own" {
  bursts = three_bursts()
  whole = recorded(bursts)
  for from in 5..whole.size {
    for to in from + 1..=whole.size {
      recording = parse(concat([whole[..from], whole[to..]]))
      expect not recording.damage.is_empty()
      expect recording.bursts.all(found => {
        bursts.any(burst => found == burst or found == Burst(burst.head, []))
      })
    }
  }
}
