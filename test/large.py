#!/usr/bin/env python3
"""Runs the built program, $PROGRAM, on about 170 hours of arc time from 20 machines, and again
with 1,000 repairs, and then with 5,000 tacks as well.
"""
import functools
import os
import subprocess

from recordings import SAMPLE, pack_burst, save

SEAMS, PASSES, BURSTS, MACHINES = 100, 6, 20, 20
BURST_MM, OVERLAP_MM = 250, 5
HOT = (42, 3, 7)  # The seam, pass and burst that ran at 400 A and not 200.


@functools.cache
def samples(start, stop, amps):
    """25 V at 5 mm/s, sampled ten times a second."""
    distances = range(start + 5, stop + 1, 5)
    return b"".join(SAMPLE.pack(2500, amps * 10, at) for at in distances)


def weld(machine, number, seam, started_ms, start_mm, stop_mm, amps):
    start, stop = start_mm * 10, stop_mm * 10
    return pack_burst(machine, number, seam, started_ms, 100, start, stop,
                      samples(start, stop, amps))


recordings = [[] for _ in range(MACHINES)]
limits = ["seam,length_mm,pass,min_kj_mm,max_kj_mm"]
number = 0
for seam in range(1, SEAMS + 1):
    for layer in range(1, PASSES + 1):
        limits.append(f"{seam},{BURSTS * BURST_MM},{layer},1,1")
        for burst in range(BURSTS):
            number += 1
            machine = number % MACHINES
            start, stop = max(burst * BURST_MM - OVERLAP_MM, 0), (burst + 1) * BURST_MM
            amps = 400 if (seam, layer, burst) == HOT else 200
            recordings[machine].append(
                weld(machine, number, seam, number * 60_000, start, stop, amps))

names = [f"{machine}.wld" for machine in range(MACHINES)]
for name, bursts in zip(names, recordings):
    save(name, bursts)
with open("limits.csv", "w") as file:
    file.write("\n".join(limits))


def run(*options):
    command = [os.environ["PROGRAM"], "--limits", "limits.csv", *options, *names]
    return subprocess.run(command, capture_output=True, text=True, timeout=120)


result = run("--out", "reports")
assert (result.returncode, result.stderr) == (1, ""), result.stderr
assert len(os.listdir("reports")) == SEAMS + 1
assert [line for line in result.stdout.splitlines() if "within limits" not in line] == [
    "Seam 42: NEEDS REVIEW",
    "  pass 3, 1700.0 to 1800.0 mm: too hot at 1.524 kJ/mm",
    "  pass 3, 1800.0 to 1900.0 mm: too hot at 2.000 kJ/mm",
    "  pass 3, 1900.0 to 2000.0 mm: too hot at 1.953 kJ/mm",
    "",
    f"Bursts: {number} in passes, 0 unassigned",
], result.stdout

# Years later, every other burst's length is gouged out from pass 3 and refilled. The hot one goes.
repairs, refills = ["seam,from_mm,to_mm,pass,time"], []
for seam in range(1, SEAMS + 1):
    for burst in range(1, BURSTS, 2):
        start, stop = burst * BURST_MM - OVERLAP_MM, (burst + 1) * BURST_MM
        repairs.append(f"{seam},{start},{stop},3,1980-01-01T00:00:00Z")
        for layer in range(3, PASSES + 1):
            number += 1
            refills.append(weld(0, number, seam, 10**12 + number * 60_000, start, stop, 200))

names.append("refills.wld")
save("refills.wld", refills)
with open("repairs.csv", "w") as file:
    file.write("\n".join(repairs))

result = run("--repairs", "repairs.csv", "--out", "repaired")
assert (result.returncode, result.stderr) == (0, ""), result.stdout + result.stderr
assert result.stdout.count("from pass 3") == len(repairs) - 1
assert result.stdout.endswith(f"{SEAMS * PASSES * BURSTS} in passes, {len(refills)} unassigned\n")

# Each seam had been tacked every 100 mm, far too hot. No repair went deep enough to reach a tack.
tacks = []
for seam in range(1, SEAMS + 1):
    for start in range(0, BURSTS * BURST_MM, 100):
        number += 1
        tacks.append(weld(0, number, seam, len(tacks), start, start + 40, 600))

names.append("tacks.wld")
save("tacks.wld", tacks)
result = run("--repairs", "repairs.csv", "--tack", "40", "--out", "tacked")
assert (result.returncode, result.stderr) == (0, ""), result.stdout + result.stderr
unassigned = len(refills) + len(tacks)
assert result.stdout.endswith(f"{SEAMS * PASSES * BURSTS} in passes, {unassigned} unassigned\n")
with open("tacked/seam-42.txt") as file:
    assert file.read().count(": a tack weld\n") == len(tacks) // SEAMS
