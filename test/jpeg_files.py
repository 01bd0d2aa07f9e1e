"""Writes plain baseline JPEGs of any size for the scripts."""
import struct


def segment(code, body):
    return bytes([0xFF, code]) + struct.pack(">H", len(body) + 2) + body


def block(difference):
    """A flat block: its size in four bits, its difference from the last one, and an end."""
    size = abs(difference).bit_length()
    number = f"{(difference - (difference < 0)) % 2**size:0{size}b}" if size else ""
    return f"{size:04b}{number}0"


def flat_jpeg(width, height, level, dpi, is_color):
    """A page that's all of one gray. In color it's stored as 4:2:0."""
    tile, blocks, factors = (16, 6, [0x22, 0x11, 0x11]) if is_color else (8, 1, [0x11])
    bits = block(level - 128) + block(0) * (-(-width // tile) * -(-height // tile) * blocks - 1)
    bits += "1" * (-len(bits) % 8)
    components = b"".join(bytes([at, factor, 0]) for at, factor in enumerate(factors, 1))
    shares = b"".join(bytes([at, 0]) for at, _ in enumerate(factors, 1))
    return b"".join([
        b"\xff\xd8",
        segment(0xE0, b"JFIF\0" + struct.pack(">3B2H2B", 1, 1, 1, dpi, dpi, 0, 0)),
        segment(0xDB, b"\0" + b"\x08" * 64),
        segment(0xC0, struct.pack(">BHHB", 8, height, width, len(factors)) + components),
        segment(0xC4, bytes([0, 0, 0, 0, 9, *bytes(12), *range(9), 0x10, 1, *bytes(16)])),
        segment(0xDA, bytes([len(factors)]) + shares + b"\0\x3f\0"),
        int(bits, 2).to_bytes(len(bits) // 8, "big").replace(b"\xff", b"\xff\0"),
        b"\xff\xd9",
    ])
