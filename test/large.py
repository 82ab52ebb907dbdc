#!/usr/bin/env python3
"""Runs the built program, $PROGRAM, on about 170 hours of arc time from 20 machines.

The recordings are written from FORMAT.md, with none of the program's code.
"""
import functools
import os
import struct
import subprocess
import zlib

SEAMS, PASSES, BURSTS, MACHINES = 100, 6, 20, 20
BURST_MM, OVERLAP_MM = 250, 5
HOT = (42, 3, 7)  # The seam, pass and burst that ran at 400 A and not 200.


def checked(data):
    return data + struct.pack("<I", zlib.crc32(data))


@functools.cache
def samples(start, stop, amps):
    """25 V at 5 mm/s, sampled ten times a second."""
    distances = range(start + 5, stop + 1, 5)
    return checked(b"".join(struct.pack("<HHI", 2500, amps * 10, at) for at in distances))


recordings = [[] for _ in range(MACHINES)]
limits = ["seam,length_mm,pass,min_kj_mm,max_kj_mm"]
number = 0
for seam in range(1, SEAMS + 1):
    for layer in range(1, PASSES + 1):
        limits.append(f"{seam},{BURSTS * BURST_MM},{layer},1,1")
        for burst in range(BURSTS):
            number += 1
            machine = number % MACHINES
            start = max(burst * BURST_MM - OVERLAP_MM, 0) * 10
            stop = (burst + 1) * BURST_MM * 10
            head = struct.pack("<4sHIIQHIII", b"BRST", machine, number, seam, number * 60_000, 100,
                               start, stop, (stop - start) // 5)
            amps = 400 if (seam, layer, burst) == HOT else 200
            recordings[machine].append(checked(head) + samples(start, stop, amps))

names = [f"{machine}.wld" for machine in range(MACHINES)]
for name, bursts in zip(names, recordings):
    with open(name, "wb") as file:
        file.write(b"WELD\1" + b"".join(bursts) + b"DONE" + struct.pack("<I", len(bursts)))
with open("limits.csv", "w") as file:
    file.write("\n".join(limits))

command = [os.environ["PROGRAM"], "--limits", "limits.csv", "--out", "reports", *names]
result = subprocess.run(command, capture_output=True, text=True, timeout=120)
assert (result.returncode, result.stderr) == (1, ""), result.stderr
assert len(os.listdir("reports")) == SEAMS + 1
assert [line for line in result.stdout.splitlines() if "within limits" not in line] == [
    "Seam 42: NEEDS REVIEW",
    "  pass 3, 1700.0 to 1800.0 mm: too hot at 1.524 kJ/mm",
    "  pass 3, 1800.0 to 1900.0 mm: too hot at 2.000 kJ/mm",
    "  pass 3, 1900.0 to 2000.0 mm: too hot at 1.953 kJ/mm",
    "",
    f"Bursts: {number} in passes, 0 unassigned",
], result.stdout
