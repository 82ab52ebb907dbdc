"""Writes recordings for the scripts here, from FORMAT.md, with none of the program's code."""
import struct
import zlib

SAMPLE = struct.Struct("<HHI")


def checked(data):
    return data + struct.pack("<I", zlib.crc32(data))


def pack_burst(machine, number, seam, started_ms, interval_ms, start, stop, samples):
    """Distances are in tenths of a millimetre, and `samples` is a run of packed SAMPLEs."""
    head = struct.pack("<4sHIIQHIII", b"BRST", machine, number, seam, started_ms, interval_ms,
                       start, stop, len(samples) // SAMPLE.size)
    return checked(head) + checked(samples)


def save(name, bursts):
    with open(name, "wb") as file:
        file.write(b"WELD\1")
        file.writelines(bursts)
        file.write(b"DONE" + struct.pack("<I", len(bursts)))
