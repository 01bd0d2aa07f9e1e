"""A plain PNG writer and reader for the scripts. It shares nothing with the program's own."""
import struct
import zlib

SIGNATURE = b"\x89PNG\r\n\x1a\n"
CHANNELS = {0: 1, 2: 3, 3: 1, 4: 2, 6: 4}
INTERLACED = [(0, 0, 8, 8), (4, 0, 8, 8), (0, 4, 4, 8), (2, 0, 4, 4), (0, 2, 2, 4), (1, 0, 2, 2),
              (0, 1, 1, 2)]


def assemble(width, height, depth, color_type, compressed, interlaced=False, others=()):
    header = struct.pack(">IIBBBBB", width, height, depth, color_type, 0, 0, interlaced)
    chunks = [(b"IHDR", header), *others, (b"IDAT", compressed), (b"IEND", b"")]
    return SIGNATURE + b"".join(
        struct.pack(">I", len(body)) + name + body + struct.pack(">I", zlib.crc32(name + body))
        for name, body in chunks)


def chunks_of(file):
    assert file.startswith(SIGNATURE)
    chunks, at = [], len(SIGNATURE)
    while at < len(file):
        end = at + 8 + int.from_bytes(file[at:at + 4], "big")
        assert zlib.crc32(file[at + 4:end]) == int.from_bytes(file[end:end + 4], "big")
        chunks.append((file[at + 4:at + 8], file[at + 8:end]))
        at = end + 4
    return chunks


def stored_rows(file):
    return zlib.decompress(b"".join(body for name, body in chunks_of(file) if name == b"IDAT"))


def guess(kind, row, above, at, pixel_size):
    a, c = (row[at - pixel_size], above[at - pixel_size]) if at >= pixel_size else (0, 0)
    b = above[at]
    return [0, a, b, (a + b) // 2, min((a, b, c), key=lambda n: abs(a + b - c - n))][kind]


def encode(pixels, depth, color_type, interlaced, others, rng):
    """Takes rows of tuples of samples, and picks the filters and the compression at random."""
    pixel_size = max(1, CHANNELS[color_type] * depth // 8)
    stored = bytearray()
    for left, top, step_x, step_y in INTERLACED if interlaced else [(0, 0, 1, 1)]:
        above = None
        for line in pixels[top::step_y]:
            bits = "".join(f"{n:0{depth}b}" for pixel in line[left::step_x] for n in pixel)
            row = [int(bits[at:at + 8].ljust(8, "0"), 2) for at in range(0, len(bits), 8)]
            if row:
                kind, above = rng.randrange(5), above or [0] * len(row)
                stored.append(kind)
                stored.extend((n - guess(kind, row, above, at, pixel_size)) % 256
                              for at, n in enumerate(row))
                above = row
    compressed = zlib.compress(stored, rng.choice([0, 1, 9]))
    return assemble(len(pixels[0]), len(pixels), depth, color_type, compressed, interlaced, others)


def decode(file):
    """Returns the rows of tuples of samples in a file of 8 or 16 bits that isn't interlaced."""
    width, height, depth, color_type = struct.unpack(">IIBB", chunks_of(file)[0][1][:10])
    pixel_size = CHANNELS[color_type] * depth // 8
    layout = ">" + ("B" if depth == 8 else "H") * CHANNELS[color_type]
    stored, stride = stored_rows(file), 1 + width * pixel_size
    assert len(stored) == height * stride
    pixels, above = [], bytes(stride)
    for start in range(0, len(stored), stride):
        row = bytearray(stored[start + 1:start + stride])
        for at in range(len(row)):
            row[at] = (row[at] + guess(stored[start], row, above, at, pixel_size)) % 256
        pixels.append(list(struct.iter_unpack(layout, row)))
        above = row
    return pixels
