#!/usr/bin/env python3
"""Goes from JPEGs and PNGs of real sizes to a PDF with the built program, and reads that back."""
import os
import random
import struct
import subprocess
import sys
import zlib
from pathlib import Path

sys.dont_write_bytecode = True
from jpeg_files import flat_jpeg
from pdf_files import sheets_of
from png_files import CHANNELS, assemble, chunks_of, decode

rng = random.Random(1)


def fixed_sheets(names, out, *options):
    """Returns the PDF's sheets, each of which has to hold just what its page's file does."""
    command = [os.environ["PROGRAM"], "fix", *names, *options, "--pdf", "--out", out]
    run = subprocess.run(command, capture_output=True, text=True)
    assert run.returncode == 0 and f"{out}/document.pdf" in run.stdout, run
    sheets = sheets_of(Path(out, "document.pdf").read_bytes())
    for name, sheet in zip(names, sheets, strict=True):
        chunks = chunks_of(Path(out, "pages", name).with_suffix(".png").read_bytes())
        width, height, depth, color_type = struct.unpack(">IIBB", chunks[0][1][:10])
        assert sheet[1:5] == (width, height, CHANNELS[color_type], depth), name
        assert sheet.compressed == b"".join(body for kind, body in chunks if kind == b"IDAT"), name
    return sheets


def is_all_of(sheet, level):
    size = sheet.width * sheet.colors
    return zlib.decompress(sheet.compressed) \
        == b"\2" + bytes([level]) * size + (b"\2" + bytes(size)) * (sheet.height - 1)


def blank_png(width, height):
    return assemble(width, height, 8, 0, zlib.compress((b"\0" + b"\xff" * width) * height, 1))


Path("c.jpg").write_bytes(flat_jpeg(2550, 3300, 250, 300, is_color=False))
Path("a.jpg").write_bytes(flat_jpeg(4032, 3024, 240, 72, is_color=True))
Path("b.png").write_bytes(blank_png(1170, 36000))
sheets = fixed_sheets(["c.jpg", "a.jpg", "b.png"], "fixed")
assert [sheet.size for sheet in sheets] == [(612, 792), (816, 612), (468, 14400)]
assert all(map(is_all_of, sheets, [250, 240, 255]))

# Each depth and kind of color, with enough noise to fill several of PNG's chunks.
kinds = {f"{depth}-{color_type}.png": (depth, color_type)
         for depth in (8, 16) for color_type in (0, 2, 4, 6)}
for name, (depth, color_type) in kinds.items():
    rows = (b"\0" + rng.randbytes(700 * CHANNELS[color_type] * depth // 8) for _ in range(700))
    Path(name).write_bytes(assemble(700, 700, depth, color_type, zlib.compress(b"".join(rows), 0)))
Path("areas").write_text("".join(f"keep 0 0 700 700 {name}\n" for name in kinds))
sheets = fixed_sheets(list(kinds), "kinds", "--areas", "areas")
assert [(sheet.depth, sheet.colors) for sheet in sheets] \
    == [(8, 1), (8, 3)] * 2 + [(16, 1), (16, 3)] * 2

# A gray cover on a 16-bit page, over one black pixel.
rows = [bytearray(b"\0" + b"\xff" * 6 * 400) for _ in range(200)]
rows[50][1 + 6 * 60:1 + 6 * 61] = bytes(6)
Path("memo.png").write_bytes(assemble(400, 200, 16, 2, zlib.compress(b"".join(rows))))
Path("list.txt").write_text("gray 40 40 120 20 memo.png\n")
command = [os.environ["PROGRAM"], "check", "memo.png", "--areas", "list.txt"]
assert subprocess.run(command, capture_output=True).returncode == 1
[sheet] = fixed_sheets(["memo.png"], "gray", "--areas", "list.txt")
assert sheet[1:5] == (400, 200, 3, 16)
assert decode(assemble(400, 200, 16, 2, sheet.compressed)) == [
    [(24672 if 39 <= x < 39 + 122 and 39 <= y < 39 + 22 else 65535,) * 3 for x in range(400)]
    for y in range(200)]

# A hundred color pages of 300 dpi. Each has its own tone, so that a mix-up would show.
levels = range(255, 155, -1)
for level in levels:
    Path(f"{level}.jpg").write_bytes(flat_jpeg(2550, 3300, level, 300, is_color=True))
sheets = fixed_sheets([f"{level}.jpg" for level in levels], "hundred")
assert all(sheet.size == (612, 792) and sheet.colors == 3 for sheet in sheets)
assert all(map(is_all_of, sheets, levels))

# The pages with the most pixels and the longest sides that are taken.
Path("largest.jpg").write_bytes(flat_jpeg(15000, 10000, 255, 600, is_color=True))
Path("high.png").write_bytes(blank_png(1, 100_000))
Path("wide.png").write_bytes(blank_png(100_000, 1))
sheets = fixed_sheets(["largest.jpg", "high.png", "wide.png"], "largest")
assert [sheet.size for sheet in sheets] == [(1800, 1200), (0.144, 14400), (14400, 0.144)]
assert all(is_all_of(sheet, 255) for sheet in sheets)
