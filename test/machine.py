#!/usr/bin/env python3
"""Knits the built program's output on a model of the machine that shares none of its code, and
checks the report and the preview against what came out."""

import collections
import io
import itertools
import os
import pathlib
import random
import struct
import subprocess
import zlib

PROGRAM = os.environ["PROGRAM"]
EXAMPLE = pathlib.Path(__file__).resolve().parent.parent / "example"


def run_machine(packed, carrier_limit):
    """Returns the rows of (color, name) from the bottom up, the number of swaps, and a line for
    each yarn that the operator loads."""
    assert packed[-4:] == struct.pack("<I", zlib.crc32(packed[:-4]))
    tape = io.BytesIO(packed[:-4])

    def read(layout):
        return struct.unpack(layout, tape.read(struct.calcsize(layout)))

    signature, width, rows, _, _, carriers, yarn_count = read("<4sHHBBBH")
    assert signature == b"KNT1" and carriers <= carrier_limit
    stock = []
    for _ in range(yarn_count):
        color, name_size = read("<3sB")  # These tests' names are under 128 bytes.
        stock.append((color, tape.read(name_size).decode()))

    loaded = list(read(f"<{carriers}H"))
    bits = max((carriers - 1).bit_length(), 1)
    fabric, swaps = [], 0
    sheet = [f"thread carrier {at + 1}: {stock[yarn][1]}" for at, yarn in enumerate(loaded)]
    for row in range(1, rows + 1):
        before = set(loaded)
        (mask,) = read("<B")
        for carrier in range(8):
            if mask >> carrier & 1:
                old_name = stock[loaded[carrier]][1]
                (loaded[carrier],) = read("<H")
                assert loaded[carrier] not in before, "a yarn that stays keeps its carrier"
                swaps += 1
                new_name = stock[loaded[carrier]][1]
                sheet.append(f"row {row}, carrier {carrier + 1}: {old_name} -> {new_name}")

        stitches = int.from_bytes(tape.read((width * bits + 7) // 8), "little")
        fabric.append([stock[loaded[stitches >> i * bits & 2**bits - 1]] for i in range(width)])

    assert tape.read() == b""
    return fabric, swaps, sheet


def read_preview(png):
    """Returns the lines of an 8-bit RGB PNG that has no filters."""
    width, height = struct.unpack_from(">II", png, 16)
    at, compressed = 8, b""
    while at < len(png):
        size, kind = struct.unpack_from(">I4s", png, at)
        (checksum,) = struct.unpack_from(">I", png, at + 8 + size)
        assert checksum == zlib.crc32(png[at + 4 : at + 8 + size])
        if kind == b"IDAT":
            compressed += png[at + 8 : at + 8 + size]
        at += size + 12

    lines, stride = zlib.decompress(compressed), 1 + 3 * width
    return [lines[y * stride + 1 : (y + 1) * stride] for y in range(height)]


def yarns_in(sheet):
    """Returns the names of the yarns that are ever on a carrier."""
    return {line.split(": ")[1].split(" -> ")[-1] for line in sheet}


def check_report(report, fabric, swaps, sheet):
    lines = [line.split(None, 2) for line in report.splitlines()]
    totals = {line[0]: int(line[1]) for line in lines if len(line) == 2}
    by_yarn = {line[2]: int(line[0]) for line in lines if len(line) == 3}
    assert (totals["width"], totals["rows"]) == (len(fabric[0]), len(fabric))
    assert totals["swaps"] == swaps
    assert totals["yarns"] == len(yarns_in(sheet))
    assert totals["stitches"] == sum(map(len, fabric))
    assert by_yarn == collections.Counter(name for row in fabric for _, name in row)
    return totals


def check_preview(lines, fabric):
    """Looks at the middle of each stitch's left leg."""
    zoom = len(lines[0]) // 3 // len(fabric[0])
    for from_top, row in enumerate(reversed(fabric)):
        line = lines[(2 * from_top + 1) * len(lines) // (2 * len(fabric))]
        for column, (color, _) in enumerate(row):
            x = column * zoom + zoom // 4
            assert line[3 * x : 3 * x + 3] == color, (from_top, column)


def check_limits(totals, sheet, max_swaps, max_yarns, keep):
    assert max_swaps is None or totals["swaps"] <= max_swaps
    assert max_yarns is None or totals["yarns"] <= max_yarns
    for carrier, name in enumerate(keep, 1):
        own = [line for line in sheet if f"carrier {carrier}:" in line]
        assert own == [f"thread carrier {carrier}: {name}"]


def check(yarns, width, stitch, carriers, artwork=EXAMPLE / "lighthouse.png",
          max_swaps=None, max_yarns=None, keep=(), swap_cost=10_000):
    """Returns the cost."""
    command = [PROGRAM, "knit", artwork, "--yarns", yarns, "--stitch", stitch]
    command += [f"--swap-cost={swap_cost}", *(f"--keep={name}" for name in keep)]
    for option, limit in [("--max-swaps", max_swaps), ("--max-yarns", max_yarns)]:
        command += [] if limit is None else [option, str(limit)]

    command += f"--width {width} --carriers {carriers} -o out.knit --preview out.png".split()
    report = subprocess.check_output(command, text=True)
    fabric, swaps, sheet = run_machine(pathlib.Path("out.knit").read_bytes(), carriers)
    totals = check_report(report, fabric, swaps, sheet)
    check_limits(totals, sheet, max_swaps, max_yarns, keep)
    counts, listed = subprocess.check_output([PROGRAM, "show", "out.knit"], text=True).split("\n\n")
    check_report(counts, fabric, swaps, sheet)
    assert listed.splitlines() == sheet
    check_preview(read_preview(pathlib.Path("out.png").read_bytes()), fabric)
    return totals["cost"]


def check_recolor(old, new, keep=()):
    """Changes a yarn in the program that `check` saved last."""
    original = pathlib.Path("out.knit").read_bytes()
    fabric, swaps, sheet = run_machine(original, 8)
    command = [PROGRAM, "recolor", "out.knit", f"--from={old}", f"--to={new}"]
    command += "-o new.knit --preview new.png".split()
    report = subprocess.check_output(command, text=True)
    packed = pathlib.Path("new.knit").read_bytes()
    new_fabric, new_swaps, new_sheet = run_machine(packed, original[10])

    names = [[new if name == old else name for _, name in row] for row in fabric]
    assert [[name for _, name in row] for row in new_fabric] == names
    assert packed[:10] == original[:10] and old not in yarns_in(new_sheet)
    assert yarns_in(new_sheet) <= yarns_in(sheet) | {new}
    assert new in yarns_in(new_sheet) if old in yarns_in(sheet) else packed == original

    counts, listed = report.split("\n\n")
    totals = check_report(counts, new_fabric, new_swaps, new_sheet)
    check_limits(totals, new_sheet, swaps, len(yarns_in(sheet)), keep)
    assert listed.splitlines() == new_sheet
    check_preview(read_preview(pathlib.Path("new.png").read_bytes()), new_fabric)


def threaded(program="out.knit"):
    """Returns the names of the yarns that a program starts with."""
    _, _, sheet = run_machine(pathlib.Path(program).read_bytes(), 8)
    return [line.split(": ")[1] for line in sheet if line.startswith("thread")]


def random_stock(size):
    rng = random.Random(size)
    path = pathlib.Path(f"stock{size}.txt")
    path.write_text("".join(f"#{rng.getrandbits(24):06x} Yarn {i}\n" for i in range(size)))
    return path


def noise(width, height, period=None):
    rng = random.Random(width)
    motif = [b"\0" + rng.randbytes(3 * width) for _ in range(period or height)]
    lines = b"".join(motif[y % len(motif)] for y in range(height))
    header = struct.pack(">IIBBBBB", width, height, 8, 2, 0, 0, 0)
    png = b"\x89PNG\r\n\x1a\n"
    for chunk in [b"IHDR" + header, b"IDAT" + zlib.compress(lines), b"IEND"]:
        png += struct.pack(">I", len(chunk) - 4) + chunk + struct.pack(">I", zlib.crc32(chunk))

    path = pathlib.Path("noise.png")
    path.write_bytes(png)
    return path


for carrier_count in range(1, 9):
    check(EXAMPLE / "yarns.txt", 90 + carrier_count, "4:3", carrier_count)

check(random_stock(300), 200, "4:3", 8)

# The costs that the owner asked for.
lighthouse = (EXAMPLE / "yarns.txt", 200, "4:3", 4)
assert check(*lighthouse) <= 5_100_956 * 1.02
assert check(*lighthouse, max_yarns=8) <= 11_387_163 * 1.02
assert check(*lighthouse, max_swaps=8) <= 8_867_803 * 1.02
assert check(*lighthouse, max_yarns=12, max_swaps=12) <= 8_073_047 * 1.02

# Three yarns do as well as they do on three carriers that never swap.
assert check(*lighthouse, max_yarns=3) <= check(*lighthouse[:3], 3, swap_cost=10**12)

# Limits that are only just met change nothing.
check(*lighthouse)
unlimited = pathlib.Path("out.knit").read_bytes()
check(*lighthouse, max_swaps=39, max_yarns=22)
assert pathlib.Path("out.knit").read_bytes() == unlimited

# Fern has run out. It shares rows with some of these, and never meets others.
for name in ["Navy", "Petrol", "Cornflower", "Snow", "Olive"]:
    check_recolor("Fern", name)

# With no swaps, there's no yarn for the carrier that a merge frees.
check(*lighthouse, max_swaps=0)
assert threaded() == ["Apricot", "Raspberry", "Aubergine", "Petrol"]
check_recolor("Aubergine", "Petrol")
assert threaded("new.knit") == ["Apricot", "Raspberry", "Petrol"]

for carrier_count in range(1, 9):
    kept = ["Mint", "Holly red", "Black", "Olive"][: (carrier_count + 1) // 2]
    check(EXAMPLE / "yarns.txt", 90, "4:3", carrier_count, max_swaps=5, max_yarns=7, keep=kept)
    check_recolor("Navy", kept[-1], kept)

# Names are compared byte for byte, so these two accents are different yarns.
odd_names = ["Caf\u00e9", "Cafe\u0301", "-x", "caf\u00e9"]
pathlib.Path("odd.txt").write_bytes("".join(f"#000000 {name}\n" for name in odd_names).encode())
check("odd.txt", 20, "1:1", 4, keep=odd_names[::-1])

# There are no swaps, so these have one carrier fewer.
for pair in itertools.permutations(odd_names, 2):
    check_recolor(*pair)

# The widest row, the most rows and the largest stock that a program can hold.
check(EXAMPLE / "yarns.txt", 65535, "1:1", 5, noise(65535, 2))
check_recolor(*threaded()[:2])
check(EXAMPLE / "yarns.txt", 6, "1:1", 3, noise(6, 65535))
check_recolor(*threaded()[:2])
check(random_stock(65535), 6, "1:1", 3)

# The same under limits. Rows that repeat have the most ways to spend their swaps.
check(EXAMPLE / "yarns.txt", 65535, "1:1", 5, noise(65535, 2), max_swaps=0, max_yarns=4)
check(EXAMPLE / "yarns.txt", 6, "1:1", 2, noise(6, 65535, 3), 1000, 4, swap_cost=1)
check(random_stock(65535), 6, "1:1", 3, max_swaps=4, max_yarns=5, keep=["Yarn 65534"])
check_recolor(threaded()[1], "Yarn 65534", ["Yarn 65534"])

# This file is streamed in many steps, with the stages on different cores. From a pipe it's read
# whole, and the answers have to be the same.
artwork, stock = noise(1500, 1000), random_stock(120)
check(stock, 700, "4:3", 6, artwork)
options = f"--yarns {stock} --width 700 --carriers 6 -o piped.knit --preview piped.png".split()
subprocess.check_output([PROGRAM, "knit", "/dev/stdin", *options], input=artwork.read_bytes())
for ending in ["knit", "png"]:
    piped, streamed = (pathlib.Path(f"{name}.{ending}") for name in ["piped", "out"])
    assert piped.read_bytes() == streamed.read_bytes()
