# The recording format

A recording is an opening, any number of bursts, and a closing. Numbers are unsigned and
little-endian, distances are in tenths of a millimetre from the start of the seam, and checksums are
the CRC-32 of zip and PNG.

| Part | Bytes | Holds |
|-|-:|-|
| Opening | 4 | `WELD` |
| | 1 | the version, which is 1 |
| A burst's head | 4 | `BRST` |
| | 2 | the machine's number |
| | 4 | the machine's own number for this burst |
| | 4 | the seam's number, or 0 if the welder entered none |
| | 8 | when the arc was struck, in milliseconds since 1970 UTC |
| | 2 | the interval between samples, in milliseconds, at least 1 |
| | 4 | the distance where the arc was struck |
| | 4 | the distance where it went out |
| | 4 | the number of samples |
| | 4 | the checksum of the 36 bytes from `BRST` on |
| Each of its samples | 2 | the mean voltage over the interval, in 0.01 V |
| | 2 | the mean current, in 0.1 A |
| | 4 | the distance at the end of the interval |
| After its samples | 4 | the checksum of the samples |
| Closing | 4 | `DONE` |
| | 4 | the number of bursts in the file |

A machine sets every bit of a reading that it couldn't take, and that whole sample then counts as
missing. The two distances in a head can't be missing.

A machine never reuses a burst's number. So bursts with the same machine and number are copies of one
another, whatever else they say.

## Damage
- A burst with a sound head, but with samples that are cut short or fail their checksum, is kept
  with no samples. It takes its place in a pass, and none of its stretches can be within limits.
- Any other bytes that can't be read are skipped, up to the next sound head. They may have held a
  burst of any seam, and so may a file whose closing is missing or has the wrong count.
- If a recording's only damage is that it has fewer bursts than its closing counts, all of its bursts
  are kept with no samples. A cut may have given one of them the samples of another, and the
  checksums can't show that.
