#!/usr/bin/env python3
"""Runs the built program, $PROGRAM, on a seam of 20 m with four passes, sampled every millisecond.
It should take about as long when the welders follow one another as when they take turns.

The recordings are written from FORMAT.md, with none of the program's code.
"""
import functools
import os
import resource
import struct
import subprocess
import tempfile
import zlib

SEAM = 200_000  # Distances are in tenths of a millimetre.


def checked(data):
    return data + struct.pack("<I", zlib.crc32(data))


@functools.cache
def samples(start, stop, speed):
    """1 kJ/mm, at `speed` mm/s."""
    return checked(b"".join(struct.pack("<HHI", 2500, 400 * speed, at) * (100 // speed)
                            for at in range(start + 1, stop + 1)))


def restarting(machine, second):
    """Each burst is its machine, the second that it was struck, its ends and its speed."""
    return [(machine, second + 25 * i, max(1000 * i - 50, 0), 1000 * (i + 1), 5)
            for i in range(SEAM // 1000)]


def four_passes(lag):
    return (restarting(1, 0) + [(2, lag, 0, SEAM, 4)]
            + restarting(3, 2 * lag) + restarting(4, 3 * lag))


def seconds_for(bursts):
    """The processor time of a run, which has to find the seam sound."""
    with tempfile.TemporaryDirectory(dir=".") as folder:
        with open(f"{folder}/limits.csv", "w") as file:
            file.write("seam,length_mm,pass,min_kj_mm,max_kj_mm\n")
            file.writelines(f"1,{SEAM // 10},{layer},0.99,1.01\n" for layer in range(1, 5))
        with open(f"{folder}/all.wld", "wb") as file:
            file.write(b"WELD\1")
            for number, (machine, second, start, stop, speed) in enumerate(bursts):
                data = samples(start, stop, speed)
                file.write(checked(struct.pack("<4sHIIQHIII", b"BRST", machine, number, 1,
                                               second * 1000, 1, start, stop, len(data) // 8)))
                file.write(data)
            file.write(b"DONE" + struct.pack("<I", len(bursts)))

        command = [os.environ["PROGRAM"], "--limits", "limits.csv", "--out", "out", "all.wld"]
        before = resource.getrusage(resource.RUSAGE_CHILDREN).ru_utime
        result = subprocess.run(command, cwd=folder, capture_output=True, text=True, timeout=60)
        assert (result.returncode, result.stderr) == (0, ""), result.stdout + result.stderr
        assert result.stdout.endswith(f"{len(bursts)} in passes, 0 unassigned\n"), result.stdout
        return resource.getrusage(resource.RUSAGE_CHILDREN).ru_utime - before


in_turn = seconds_for(four_passes(lag=7200))
in_line = seconds_for(four_passes(lag=120))
print(f"in turn: {in_turn:.2f} s, in a line: {in_line:.2f} s")
assert in_line < 3 * in_turn + 0.5
