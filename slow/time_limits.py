#!/usr/bin/env python3
"""Checks the time that the owner asked for, on a photograph that needs both limits. Run it in an
empty folder, with an optimized build in $PROGRAM. The one that `stet test --scripts` makes for
everyday use is twenty times slower, which is why this isn't in test/."""

import math
import os
import pathlib
import random
import struct
import subprocess
import time
import zlib

rng = random.Random(3000)


def photograph(width, height):
    """Has slanted, grainy gradients, whose colors drift from the top to the bottom."""
    waves = bytes(
        int(64 + 55 * math.sin(x / (90 + 47 * channel)) + rng.uniform(-8, 8))
        for x in range(width + height)
        for channel in range(3)
    )

    lines = []
    for y in range(height):
        line = bytearray(waves[3 * y : 3 * (y + width)])
        for channel in range(3):
            drift = int(64 + 63 * math.sin(y / (70 + 61 * channel)))
            shifted = bytes(range(drift, 256)) + bytes(drift)
            line[channel::3] = line[channel::3].translate(shifted)
        lines.append(b"\0" + line)

    header = struct.pack(">IIBBBBB", width, height, 8, 2, 0, 0, 0)
    png = b"\x89PNG\r\n\x1a\n"
    for chunk in [b"IHDR" + header, b"IDAT" + zlib.compress(b"".join(lines), 1), b"IEND"]:
        png += struct.pack(">I", len(chunk) - 4) + chunk + struct.pack(">I", zlib.crc32(chunk))

    return png


pathlib.Path("photo.png").write_bytes(photograph(3000, 4000))
stock = "".join(f"#{rng.getrandbits(24):06x} Yarn {i}\n" for i in range(120))
pathlib.Path("stock.txt").write_text(stock)

options = "--yarns stock.txt -o out.knit --width 1000 --carriers 6 --max-yarns 16 --max-swaps 100"
start = time.monotonic()
report = subprocess.check_output([os.environ["PROGRAM"], "knit", "photo.png", *options.split()])
seconds = time.monotonic() - start
print(f"{seconds:.2f} s")
assert seconds <= 5
assert b"swaps            100\nyarns             16\n" in report
