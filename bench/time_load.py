#!/usr/bin/env python3
"""Times builds of yarnfit on the load that make_load.c wrote in the working folder, and checks that
they all give the same reports, programs and preview pixels.

usage: time_load.py ROUNDS BUILD...
"""

import collections
import hashlib
import os
import pathlib
import struct
import subprocess
import sys
import time
import zlib

JOBS = [
    (f"{kind} {garment}", f"{kind}{number}.png", width, carriers)
    for kind in ["photo", "flat"]
    for garment, width, carriers in [("panel", 300, 4), ("blanket", 1000, 6)]
    for number in range(10)
] + [("photo hanging", "photo2.png", 3000, 8)]


def digest(report):
    """Hashes a run's answers, leaving out how the preview happens to be compressed."""
    png = pathlib.Path("out.png").read_bytes()
    answers = hashlib.sha256(report + pathlib.Path("out.knit").read_bytes() + png[:33])
    at, stream = 8, zlib.decompressobj()
    while at < len(png):
        size, kind = struct.unpack_from(">I4s", png, at)
        (checksum,) = struct.unpack_from(">I", png, at + 8 + size)
        assert checksum == zlib.crc32(png[at + 4 : at + 8 + size])
        if kind == b"IDAT":
            for start in range(at + 8, at + 8 + size, 512):
                answers.update(stream.decompress(png[start : min(start + 512, at + 8 + size)]))
        at += size + 12

    assert stream.eof
    return answers.hexdigest()


def run(build, artwork, width, carriers):
    """Returns the seconds, the peak megabytes and the report."""
    options = f"--yarns yarns.txt --width {width} --carriers {carriers}"
    command = [build, "knit", artwork, *options.split(), "-o", "out.knit", "--preview", "out.png"]

    # A child of Python's would count Python's own memory in its peak, so GNU time starts it.
    start = time.perf_counter()
    done = subprocess.run(["time", "-f%M", *command], capture_output=True, check=True)
    return time.perf_counter() - start, int(done.stderr) / 1024, done.stdout


rounds, builds = int(sys.argv[1]), sys.argv[2:]
seconds, peaks, preview_sizes = (collections.Counter() for _ in range(3))
for group, *job in JOBS:
    digests = set()
    for build in builds:
        runs = [run(build, *job) for _ in range(rounds)]
        digests.add(digest(runs[0][2]))
        for name in [group, "all"]:
            seconds[build, name] += min(run[0] for run in runs)
            peaks[build, name] = max(peaks[build, name], *(run[1] for run in runs))
            preview_sizes[build, name] += os.path.getsize("out.png")

    assert len(digests) == 1, f"the builds differ on {job}"

for build in builds:
    print(build)
    for name in [*dict.fromkeys(job[0] for job in JOBS), "all"]:
        key = (build, name)
        print(f"  {name:14} {seconds[key]:7.3f} s {peaks[key]:5.0f} MB peak"
              f" {preview_sizes[key] / 1000:7.0f} kB of previews")
