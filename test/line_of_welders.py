#!/usr/bin/env python3
"""Runs the built program, $PROGRAM, on a seam of 20 m with four passes, sampled every millisecond.
It should take about as long when the welders follow one another as when they take turns, in either
direction, whether or not they stutter, and whether or not the longest burst has its readings.
"""
import functools
import itertools
import os
import resource
import subprocess
import tempfile

from recordings import SAMPLE, pack_burst, save

SEAM = 200_000  # Distances are in tenths of a millimetre.


@functools.cache
def samples(start, stop, speed, is_blind):
    """1 kJ/mm, at `speed` mm/s."""
    step = 1 if start < stop else -1
    centivolts = 0xFFFF if is_blind else 2500
    return b"".join(SAMPLE.pack(centivolts, 400 * speed, at) * (100 // speed)
                    for at in range(start + step, stop + step, step))


def restarting(machine, second, has_stutters):
    """Each burst is its machine, the second that it was struck, its ends and its speed."""
    for i, stop in enumerate(range(1000, SEAM + 1, 1000)):
        yield machine, second + 25 * i, max(stop - 1050, 0), stop, 5
        if has_stutters:
            yield machine, second + 25 * i + 22, stop - 50, stop, 5


def four_passes(lag, has_stutters=False, is_reversed=False):
    bursts = [*restarting(1, 0, has_stutters), (2, lag, 0, SEAM, 4),
              *restarting(3, 2 * lag, has_stutters), *restarting(4, 3 * lag, has_stutters)]
    if is_reversed:
        return [(machine, second, SEAM - start, SEAM - stop, speed)
                for machine, second, start, stop, speed in bursts]
    return bursts


def seconds_for(bursts, is_blind=False):
    """The processor time of a run. It may only find fault with machine 2, if that was blind."""
    with tempfile.TemporaryDirectory(dir=".") as folder:
        with open(f"{folder}/limits.csv", "w") as file:
            file.write("seam,length_mm,pass,min_kj_mm,max_kj_mm\n")
            file.writelines(f"1,{SEAM // 10},{layer},0.99,1.01\n" for layer in range(1, 5))
        save(f"{folder}/all.wld", [
            pack_burst(machine, number, 1, second * 1000, 1, start, stop,
                       samples(start, stop, speed, is_blind and machine == 2))
            for number, (machine, second, start, stop, speed) in enumerate(bursts)])

        command = [os.environ["PROGRAM"], "--limits", "limits.csv", "--out", "out", "all.wld"]
        before = resource.getrusage(resource.RUSAGE_CHILDREN).ru_utime
        result = subprocess.run(command, cwd=folder, capture_output=True, text=True, timeout=60)
        assert (result.returncode, result.stderr) == (int(is_blind), ""), result
        for finding in result.stdout.splitlines()[1:-2]:
            assert finding.startswith("  pass 2, ") and finding.endswith("missing samples"), finding
        assert result.stdout.endswith(f"{len(bursts)} in passes, 0 unassigned\n"), result.stdout
        return resource.getrusage(resource.RUSAGE_CHILDREN).ru_utime - before


in_turn = seconds_for(four_passes(lag=7200))
for has_stutters, is_reversed, is_blind in itertools.product([False, True], repeat=3):
    in_line = seconds_for(four_passes(120, has_stutters, is_reversed), is_blind)
    print(f"{has_stutters=}, {is_reversed=}, {is_blind=}: {in_line:.2f} s, against {in_turn:.2f} s")
    assert in_line < 3 * in_turn + 0.5
