#!/usr/bin/env python3
"""Knits the built program's output on a model of the machine that shares none of its code, and
checks the report and the preview against what came out."""

import collections
import dataclasses
import hashlib
import io
import itertools
import os
import pathlib
import random
import struct
import subprocess
import tempfile
import zlib

PROGRAM = os.environ["PROGRAM"]
EXAMPLE = pathlib.Path(__file__).resolve().parent.parent / "example"
LIGHTHOUSE, YARNS = EXAMPLE / "lighthouse.png", EXAMPLE / "yarns.txt"


def run_machine(packed, carrier_limit):
    """Returns the rows of (color, name) from the bottom up, the number of swaps, and a line for
    each yarn that the operator loads."""
    assert packed[-4:] == struct.pack("<I", zlib.crc32(packed[:-4]))
    tape = io.BytesIO(packed[:-4])

    def read(layout):
        return struct.unpack(layout, tape.read(struct.calcsize(layout)))

    signature, width, rows, _, _, carriers, yarn_count = read("<4sHHBBBH")
    assert signature == b"KNT1" and carriers <= carrier_limit
    stock = []
    for _ in range(yarn_count):
        color, name_size = read("<3sB")  # These tests' names are under 128 bytes.
        stock.append((color, tape.read(name_size).decode()))

    loaded = list(read(f"<{carriers}H"))
    bits = max((carriers - 1).bit_length(), 1)
    fabric, swaps = [], 0
    sheet = [f"thread carrier {at + 1}: {stock[yarn][1]}" for at, yarn in enumerate(loaded)]
    for row in range(1, rows + 1):
        before = set(loaded)
        (mask,) = read("<B")
        for carrier in range(8):
            if mask >> carrier & 1:
                old_name = stock[loaded[carrier]][1]
                (loaded[carrier],) = read("<H")
                assert loaded[carrier] not in before, "a yarn that stays keeps its carrier"
                swaps += 1
                new_name = stock[loaded[carrier]][1]
                sheet.append(f"row {row}, carrier {carrier + 1}: {old_name} -> {new_name}")

        stitches = int.from_bytes(tape.read((width * bits + 7) // 8), "little")
        fabric.append([stock[loaded[stitches >> i * bits & 2**bits - 1]] for i in range(width)])

    assert tape.read() == b""
    return fabric, swaps, sheet


def read_preview(png):
    """Returns the lines of an 8-bit RGB PNG that has no filters."""
    width, height = struct.unpack_from(">II", png, 16)
    at, compressed = 8, b""
    while at < len(png):
        size, kind = struct.unpack_from(">I4s", png, at)
        (checksum,) = struct.unpack_from(">I", png, at + 8 + size)
        assert checksum == zlib.crc32(png[at + 4 : at + 8 + size])
        if kind == b"IDAT":
            compressed += png[at + 8 : at + 8 + size]
        at += size + 12

    lines, stride = zlib.decompress(compressed), 1 + 3 * width
    return [lines[y * stride + 1 : (y + 1) * stride] for y in range(height)]


def yarns_in(sheet):
    """Returns the names of the yarns that are ever on a carrier."""
    return {line.split(": ")[1].split(" -> ")[-1] for line in sheet}


def check_report(report, fabric, swaps, sheet):
    lines = [line.split(None, 2) for line in report.splitlines()]
    totals = {line[0]: int(line[1]) for line in lines if len(line) == 2}
    by_yarn = {line[2]: int(line[0]) for line in lines if len(line) == 3}
    assert (totals["width"], totals["rows"]) == (len(fabric[0]), len(fabric))
    assert totals["swaps"] == swaps
    assert totals["yarns"] == len(yarns_in(sheet))
    assert totals["stitches"] == sum(map(len, fabric))
    assert by_yarn == collections.Counter(name for row in fabric for _, name in row)
    return totals


def check_preview(lines, fabric):
    """Looks at the middle of each stitch's left leg."""
    zoom = len(lines[0]) // 3 // len(fabric[0])
    for from_top, row in enumerate(reversed(fabric)):
        line = lines[(2 * from_top + 1) * len(lines) // (2 * len(fabric))]
        for column, (color, _) in enumerate(row):
            x = column * zoom + zoom // 4
            assert line[3 * x : 3 * x + 3] == color, (from_top, column)


def check_limits(totals, sheet, max_swaps, max_yarns, keep):
    assert max_swaps is None or totals["swaps"] <= max_swaps
    assert max_yarns is None or totals["yarns"] <= max_yarns
    for carrier, name in enumerate(keep, 1):
        own = [line for line in sheet if f"carrier {carrier}:" in line]
        assert own == [f"thread carrier {carrier}: {name}"]


@dataclasses.dataclass
class Saved:
    """What a run left, in a folder of its own."""

    folder: pathlib.Path
    cost: int = None

    @staticmethod
    def new():
        return Saved(pathlib.Path(tempfile.mkdtemp(dir=".")))

    @property
    def program(self):
        return self.folder / "out.knit"

    @property
    def preview(self):
        return self.folder / "out.png"

    def options(self):
        return ["-o", self.program, "--preview", self.preview]

    def threaded(self):
        """Returns the names of the yarns that the program starts with."""
        _, _, sheet = run_machine(self.program.read_bytes(), 8)
        return [line.split(": ")[1] for line in sheet if line.startswith("thread")]


def knit(artwork=LIGHTHOUSE, yarns=YARNS, width=200, stitch="4:3", carriers=4,
         max_swaps=None, max_yarns=None, keep=(), swap_cost=10_000):
    """Runs `knit`, and `show` on its program, and checks both against the machine."""
    saved = Saved.new()
    command = [PROGRAM, "knit", artwork, "--yarns", yarns, "--stitch", stitch, *saved.options()]
    command += f"--width {width} --carriers {carriers} --swap-cost={swap_cost}".split()
    command += [f"--keep={name}" for name in keep]
    for option, limit in [("--max-swaps", max_swaps), ("--max-yarns", max_yarns)]:
        command += [] if limit is None else [option, str(limit)]

    report = subprocess.check_output(command, text=True)
    fabric, swaps, sheet = run_machine(saved.program.read_bytes(), carriers)
    totals = check_report(report, fabric, swaps, sheet)
    check_limits(totals, sheet, max_swaps, max_yarns, keep)
    shown = subprocess.check_output([PROGRAM, "show", saved.program], text=True)
    counts, listed = shown.split("\n\n")
    check_report(counts, fabric, swaps, sheet)
    assert listed.splitlines() == sheet
    check_preview(read_preview(saved.preview.read_bytes()), fabric)
    saved.cost = totals["cost"]
    return saved


def recolor(source, old, new, keep=()):
    """Runs `recolor` on a saved program, and checks it against the machine."""
    saved = Saved.new()
    original = source.program.read_bytes()
    fabric, swaps, sheet = run_machine(original, 8)
    command = [PROGRAM, "recolor", source.program, f"--from={old}", f"--to={new}"]
    report = subprocess.check_output(command + saved.options(), text=True)
    packed = saved.program.read_bytes()
    new_fabric, new_swaps, new_sheet = run_machine(packed, original[10])

    names = [[new if name == old else name for _, name in row] for row in fabric]
    assert [[name for _, name in row] for row in new_fabric] == names
    assert packed[:10] == original[:10] and old not in yarns_in(new_sheet)
    assert yarns_in(new_sheet) <= yarns_in(sheet) | {new}
    assert new in yarns_in(new_sheet) if old in yarns_in(sheet) else packed == original

    counts, listed = report.split("\n\n")
    totals = check_report(counts, new_fabric, new_swaps, new_sheet)
    check_limits(totals, new_sheet, swaps, len(yarns_in(sheet)), keep)
    assert listed.splitlines() == new_sheet
    check_preview(read_preview(saved.preview.read_bytes()), new_fabric)
    return saved


def random_stock(size):
    rng = random.Random(size)
    path = pathlib.Path(f"stock{size}.txt")
    path.write_text("".join(f"#{rng.getrandbits(24):06x} Yarn {i}\n" for i in range(size)))
    return path


def noise(width, height, period=None):
    rng = random.Random(width)
    motif = [b"\0" + rng.randbytes(3 * width) for _ in range(period or height)]
    lines = b"".join(motif[y % len(motif)] for y in range(height))
    header = struct.pack(">IIBBBBB", width, height, 8, 2, 0, 0, 0)
    png = b"\x89PNG\r\n\x1a\n"
    for chunk in [b"IHDR" + header, b"IDAT" + zlib.compress(lines), b"IEND"]:
        png += struct.pack(">I", len(chunk) - 4) + chunk + struct.pack(">I", zlib.crc32(chunk))

    path = pathlib.Path(f"noise{width}x{height}x{period}.png")
    path.write_bytes(png)
    return path


def test_every_number_of_carriers():
    for carriers in range(1, 9):
        knit(width=90 + carriers, carriers=carriers)


def test_a_stock_whose_yarns_need_two_bytes():
    knit(yarns=random_stock(300), carriers=8)


def test_the_lighthouse_gives_the_programs_in_the_readme():
    """Each has its cost and the start of its SHA-256. A change to the search may change them."""
    for limits, cost, digest in [
        ({}, 5_100_956, "1b48c8d5fd0b4c50"),
        ({"max_yarns": 8}, 11_387_163, "94d99da415dc805e"),
        ({"max_swaps": 8}, 8_609_517, "19dfd9c7b0d9345a"),
        ({"max_yarns": 12, "max_swaps": 12}, 7_856_109, "8b3872c35ed5a204"),
    ]:
        saved = knit(**limits)
        assert saved.cost == cost, limits
        assert hashlib.sha256(saved.program.read_bytes()).hexdigest().startswith(digest), limits


def test_the_last_width_wins():
    programs = []
    for widths in [[], ["--width", "50", "--width", "200"]]:
        saved = Saved.new()
        command = [PROGRAM, "knit", LIGHTHOUSE, "--yarns", YARNS, "-o", saved.program]
        subprocess.check_output(command + widths)
        programs.append(saved.program.read_bytes())

    assert programs[0] == programs[1]


def test_three_yarns_do_as_well_as_three_carriers_that_never_swap():
    assert knit(max_yarns=3).cost <= knit(carriers=3, swap_cost=10**12).cost


def test_limits_that_are_only_just_met_change_nothing():
    assert knit(max_swaps=39, max_yarns=22).program.read_bytes() == knit().program.read_bytes()


def test_changing_a_yarn_that_has_run_out():
    """Fern shares rows with some of these, and never meets others."""
    lighthouse = knit()
    for name in ["Navy", "Petrol", "Cornflower", "Snow", "Olive"]:
        recolor(lighthouse, "Fern", name)


def test_a_merge_with_no_swaps_drops_a_carrier():
    steady = knit(max_swaps=0)
    assert steady.threaded() == ["Apricot", "Raspberry", "Aubergine", "Petrol"]
    assert recolor(steady, "Aubergine", "Petrol").threaded() == ["Apricot", "Raspberry", "Petrol"]


def test_kept_yarns_stay_under_limits_and_through_a_change():
    for carriers in range(1, 9):
        kept = ["Mint", "Holly red", "Black", "Olive"][: (carriers + 1) // 2]
        limited = knit(width=90, carriers=carriers, max_swaps=5, max_yarns=7, keep=kept)
        recolor(limited, "Navy", kept[-1], kept)


def test_names_are_compared_byte_for_byte():
    """The first two have the same accent, in different bytes."""
    names = ["Caf\u00e9", "Cafe\u0301", "-x", "caf\u00e9"]
    yarns = pathlib.Path("odd.txt")
    yarns.write_bytes("".join(f"#000000 {name}\n" for name in names).encode())
    all_kept = knit(yarns=yarns, width=20, stitch="1:1", keep=names[::-1])
    for pair in itertools.permutations(names, 2):
        recolor(all_kept, *pair)


def test_the_widest_row():
    job = dict(artwork=noise(65535, 2), width=65535, stitch="1:1", carriers=5)
    widest = knit(**job)
    recolor(widest, *widest.threaded()[:2])
    knit(**job, max_swaps=0, max_yarns=4)


def test_the_most_rows():
    tallest = knit(noise(6, 65535), width=6, stitch="1:1", carriers=3)
    recolor(tallest, *tallest.threaded()[:2])

    # Rows that repeat have the most ways to spend their swaps.
    repeats = noise(6, 65535, period=3)
    knit(repeats, width=6, stitch="1:1", carriers=2, max_swaps=1000, max_yarns=4, swap_cost=1)


def test_the_largest_stock():
    job = dict(yarns=random_stock(65535), width=6, stitch="1:1", carriers=3)
    knit(**job)
    limited = knit(**job, max_swaps=4, max_yarns=5, keep=["Yarn 65534"])
    recolor(limited, limited.threaded()[1], "Yarn 65534", ["Yarn 65534"])


def test_piped_artwork_gives_what_streamed_artwork_does():
    """The file is streamed in many steps, with the stages on different cores. From a pipe it's read
    whole."""
    artwork, stock = noise(1500, 1000), random_stock(120)
    streamed, piped = knit(artwork, stock, width=700, carriers=6), Saved.new()
    command = [PROGRAM, *f"knit /dev/stdin --yarns {stock} --width 700 --carriers 6".split()]
    subprocess.check_output(command + piped.options(), input=artwork.read_bytes())
    assert piped.program.read_bytes() == streamed.program.read_bytes()
    assert piped.preview.read_bytes() == streamed.preview.read_bytes()


if __name__ == "__main__":
    for test_name, test in list(globals().items()):
        if test_name.startswith("test_"):
            print(test_name, flush=True)
            test()
