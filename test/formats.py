#!/usr/bin/env python3
"""Fixes every kind of PNG with the built program, and checks each pixel of what it writes."""
import itertools
import os
import random
import re
import struct
import subprocess
import sys
from pathlib import Path

sys.dont_write_bytecode = True
from png_files import CHANNELS, chunks_of, decode, encode

DEPTHS = {0: [1, 2, 4, 8, 16], 2: [8, 16], 3: [1, 2, 4, 8], 4: [8, 16], 6: [8, 16]}
rng = random.Random(1)


def make_page(width, height, depth, color_type, has_table):
    """Returns the pixels, the other chunks, and a function from a pixel to how it looks."""
    top, full = 2**depth - 1, 65535 if depth == 16 else 255
    pixels = [[tuple(rng.choice([0, top, rng.randint(0, top)]) for _ in range(CHANNELS[color_type]))
               for _ in range(width)] for _ in range(height)]
    palette = [tuple(rng.randbytes(3)) for _ in range(2**min(depth, 8))]
    alphas = rng.randbytes(len(palette)) if has_table else b"\xff" * len(palette)
    key = pixels[0][0] if has_table else None
    others = [(b"pHYs", bytes(9)), (b"tEXt", b"Author\0Jane Doe")]
    if color_type == 3:
        others.append((b"PLTE", bytes(itertools.chain(*palette))))
    if has_table:
        others.append((b"tRNS", alphas if color_type == 3 else struct.pack(f">{len(key)}H", *key)))

    def seen(pixel):
        if color_type == 3:
            colors, alpha = palette[pixel[0]], alphas[pixel[0]]
        elif color_type in (4, 6):
            colors, alpha = pixel[:-1], pixel[-1]
        else:
            colors, alpha = [n * full // top for n in pixel], 0 if pixel == key else full
        if 20 * alpha <= full:
            alpha = 0
        return tuple(round((n * alpha + full * (full - alpha)) / full) for n in colors)

    return pixels, others, seen


def check(width, height, depth, color_type, interlaced, has_table):
    name = f"{width}-{depth}-{color_type}-{interlaced}-{has_table}"
    pixels, others, seen = make_page(width, height, depth, color_type, has_table)
    Path("page.png").write_bytes(encode(pixels, depth, color_type, interlaced, others, rng))
    listed = "hide 3 2 9 5 page.png\n" if width > 12 else ""
    Path("areas").write_text(f"{listed}keep 0 0 {width} {height} page.png\n")
    command = [os.environ["PROGRAM"], "fix", "page.png", "-a", "areas", "-o", name]
    run = subprocess.run(command, capture_output=True, text=True)
    assert run.returncode == int("Look there" in run.stdout) and not run.stderr, (name, run)

    # The sheet outlines the kept area first, and then the final covers.
    outlines = re.findall(r'<rect x="(\d+)" y="(\d+)" width="(\d+)" height="(\d+)"',
                          Path(name, "review.html").read_text())
    covered = set()
    for x, y, w, h in (map(int, outline) for outline in outlines[1:]):
        covered.update(itertools.product(range(x, x + w), range(y, y + h)))
    assert not listed or covered >= set(itertools.product(range(3, 12), range(2, 7))), name
    assert len(covered) < width * height / 2, name

    file = Path(name, "pages", "page.png").read_bytes()
    assert [chunk for chunk, _ in chunks_of(file)] == [b"IHDR", b"pHYs", b"IDAT", b"IEND"], name
    expected = [[tuple(0 if (x, y) in covered else n for n in seen(pixel))
                 for x, pixel in enumerate(row)] for y, row in enumerate(pixels)]
    assert decode(file) == expected, name


for color_type, depths in DEPTHS.items():
    tables = [False] if color_type in (4, 6) else [False, True]
    sizes = [(1, 1), (3, 5), (67, 37)]
    for size, depth, interlaced, has_table in itertools.product(sizes, depths, [0, 1], tables):
        check(*size, depth, color_type, interlaced, has_table)
