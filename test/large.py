#!/usr/bin/env python3
"""Runs the built program on a noisy A4 page of 600 dpi, a batch, and pages at the size limit."""
import functools
import os
import random
import subprocess
import sys
import zlib
from pathlib import Path

sys.dont_write_bytecode = True
from png_files import assemble, stored_rows

WIDTH, HEIGHT = 4961, 7016
LEFT, TOP, RIGHT, BOTTOM = 900, 6000, 4000, 6100
MARGIN = 6  # at this size of page
rng = random.Random(1)
PAPER = [bytes(rng.randrange(232, 240) for _ in range(3 * WIDTH)) for _ in range(7)]


@functools.cache
def row(paper, bar_left, bar_right, level):
    return PAPER[paper][:3 * bar_left] + bytes([level]) * 3 * (bar_right - bar_left) \
        + PAPER[paper][3 * bar_right:]


def page_rows(margin, level):
    return [row(y % 7, LEFT - margin, RIGHT + margin, level) if TOP - margin <= y < BOTTOM + margin
            else PAPER[y % 7] for y in range(HEIGHT)]


@functools.cache
def difference(line, above):
    return b"\2" + bytes((a - b) % 256 for a, b in zip(line, above))


def run(*arguments):
    return subprocess.run([os.environ["PROGRAM"], *arguments], capture_output=True, text=True)


# Only the blue of the bar's very last pixel differs, and by one level.
rows = page_rows(0, 20)
rows[BOTTOM - 1] = rows[BOTTOM - 1][:3 * RIGHT - 1] + b"\x15" + rows[BOTTOM - 1][3 * RIGHT:]
compressed = zlib.compress(b"".join(b"\0" + line for line in rows), 1)
Path("large.png").write_bytes(assemble(WIDTH, HEIGHT, 8, 2, compressed))

checked = run("check", "large.png")
assert checked.returncode == 1, checked
assert "at 900 6000 3100 100, unlisted: DOUBTFUL: blue varies by 1/255\n" in checked.stdout, checked

assert run("fix", "large.png", "-o", "one").returncode == 0
fixed = page_rows(MARGIN, 0)
expected = b"".join(map(difference, fixed, [bytes(3 * WIDTH)] + fixed))
assert stored_rows(Path("one/pages/large.png").read_bytes()) == expected
assert run("check", "one/pages/large.png").returncode == 0

# More pages than fit in one batch. Each has its own width, so that a mix-up would show.
names = [f"{n}.png" for n in range(1, 301)]
for width, name in enumerate(names, 1):
    Path(name).write_bytes(assemble(width, 1, 8, 0, zlib.compress(b"\0" + b"\xee" * width)))
batch = run("fix", *names, "-o", "many")
assert batch.returncode == 0, batch
assert batch.stdout.splitlines()[:300] == [f"{name}: no covers" for name in names]
for width, name in enumerate(names, 1):
    assert stored_rows(Path("many/pages", name).read_bytes())[1:] == b"\xee" * width

# A blank page of one bit is a small file, whatever its size. The most pixels that are taken are
# 150 million. A page with more comes last, after more than a batch of others has been fixed.
for name, width, height in [("largest.png", 15000, 10000), ("huge.png", 20000, 20000)]:
    compressed = zlib.compress((b"\0" + b"\xff" * (width // 8)) * height, 1)
    Path(name).write_bytes(assemble(width, height, 1, 0, compressed))

files = sorted(os.listdir())
for refused in [run("check", "huge.png"), run("fix", *names, "huge.png", "-o", "none")]:
    assert refused.returncode == 2 and not refused.stdout, refused
    assert "huge.png" in refused.stderr and "too large" in refused.stderr, refused
assert sorted(os.listdir()) == files

assert run("check", "largest.png").returncode == 0
assert run("fix", "largest.png", "-o", "largest").returncode == 0
assert stored_rows(Path("largest/pages/largest.png").read_bytes()) \
    == b"\2" + b"\xff" * 15000 + (b"\2" + bytes(15000)) * 9999

# 5,000 gray areas on that page, in 50 rows where each overlaps the next. Every other row ends in a
# hide area, whose black has to spread all the way back.
lines = [f"gray {100 * x} {200 * y} 110 20 largest.png\n" for y in range(50) for x in range(100)]
lines += [f"hide 10000 {200 * y} 110 20 largest.png\n" for y in range(0, 50, 2)]
Path("areas").write_text("".join(lines))
chained = run("fix", "largest.png", "-a", "areas", "-o", "chained")
assert chained.returncode == 0, chained
assert ["painted gray" in line for line in chained.stdout.splitlines()[1:5001]] \
    == ([False] * 100 + [True] * 100) * 25
WHITE = b"\xff" * 15000
BARS = [bytes(10110) + WHITE[10110:], b"\x60" * 10010 + WHITE[10010:]]
fixed = [BARS[y // 200 % 2] if y % 200 < 20 else WHITE for y in range(10000)]
assert stored_rows(Path("chained/pages/largest.png").read_bytes()) \
    == b"".join(map(difference, fixed, [bytes(15000)] + fixed))


def bit_row(*blacks):
    """A row of the largest page, with black from each start up to each end."""
    bits = (1 << 15000) - 1
    for start, end in blacks:
        bits &= ~(((1 << end - start) - 1) << 15000 - end)
    return b"\0" + bits.to_bytes(1875, "big")


def save_largest(rows, others=()):
    compressed = zlib.compress(b"".join(rows), 1)
    Path("largest.png").write_bytes(assemble(15000, 10000, 1, 0, compressed, others=others))


# A block with 1,000 kept openings, and an underscore below it. The thickness is 94, and the margin 12.
LEFTS, TOPS = range(400, 14400, 350), range(400, 9150, 350)
block, blank = bit_row((200, 14600)), bit_row()
pierced = bit_row((200, 400), *((x + 200, x + 350) for x in LEFTS), (14400, 14600))
save_largest([blank] * 200 + [block] * 200 + ([pierced] * 100 + [block] * 250) * 25
             + [blank] * 20 + [bit_row((500, 900))] * 10 + [blank] * 820)
Path("areas").write_text("".join(f"keep {x} {y} 200 100 largest.png\n" for x in LEFTS for y in TOPS))
opened = run("fix", "largest.png", "-a", "areas", "-o", "opened")
assert opened.returncode == 0, opened
solid = WHITE[:188] + bytes(14424) + WHITE[14612:]
pierced = solid[:400] + (bytes(12) + WHITE[:176] + bytes(162)) * 40 + solid[14400:]
fixed = [WHITE] * 188 + [solid] * 224 + ([pierced] * 76 + [solid] * 274) * 24 + [pierced] * 76 \
    + [solid] * 304 + [WHITE] * 808
assert stored_rows(Path("opened/pages/largest.png").read_bytes()) \
    == b"".join(map(difference, fixed, [bytes(15000)] + fixed))

# Here black is transparent, and two pixels are erased near opposite corners.
save_largest([blank, bit_row((14998, 14999))] + [blank] * 9997 + [bit_row((0, 1))],
             [(b"tRNS", bytes(2))])
erased = run("fix", "largest.png", "-o", "erased")
assert erased.returncode == 1 and "erased pixels within 0 1 14999 9999 " in erased.stdout, erased
