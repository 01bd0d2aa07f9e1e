"""A strict PDF reader for the scripts. It accounts for every byte, and knows only sheets that are
filled by one image."""
import re
from collections import namedtuple

Sheet = namedtuple("Sheet", "size width height colors depth compressed")


def parsed(words):
    word = words.pop(0)
    if word not in ("<<", "["):
        return word
    items = []
    while words[0] not in (">>", "]"):
        items.append(parsed(words))
    words.pop(0)
    return items if word == "[" else dict(zip(items[::2], items[1::2], strict=True))


def objects_of(file):
    """Returns each object's dictionary and stream, by the words that refer to it."""
    start = int(re.search(rb"startxref\n(\d+)\n%%EOF\n\Z", file[-40:])[1])
    count, table = re.fullmatch(
        rb"xref\n0 (\d+)\n0{10} 65535 f \n((?:\d{10} 00000 n \n)+)"
        rb"trailer\n<< /Size \1 /Root 1 0 R >>\nstartxref\n\d+\n%%EOF\n", file[start:]).groups()
    offsets = [int(line[:10]) for line in table.splitlines()]
    assert len(offsets) == int(count) - 1 and file[:offsets[0]] == b"%PDF-1.5\n%\xe2\xe3\xcf\xd3\n"
    objects = {}
    for number, (begin, end) in enumerate(zip(offsets, offsets[1:] + [start]), 1):
        name, text, rest = file[begin:end].split(b"\n", 2)
        words = re.findall(r"\d+ 0 R|[\[\]]|[^\s\[\]]+", text.decode())
        entries, stream = parsed(words), None
        if "/Length" in entries:
            stream = rest[7:7 + int(entries.pop("/Length"))]
        assert name == b"%d 0 obj" % number and not words
        assert rest == (b"stream\n" + stream + b"\nendstream\n" if stream else b"") + b"endobj\n"
        objects[f"{number} 0 R"] = entries, stream
    return objects


def sheets_of(file):
    objects, sheets = objects_of(file), []
    catalog, _ = objects.pop("1 0 R")
    tree, _ = objects.pop(catalog["/Pages"])
    assert catalog == {"/Type": "/Catalog", "/Pages": catalog["/Pages"]}
    assert tree == {"/Type": "/Pages", "/Count": str(len(tree["/Kids"])), "/Kids": tree["/Kids"]}
    for kid in tree["/Kids"]:
        page, _ = objects.pop(kid)
        (across, down), shown = page["/MediaBox"][2:], page["/Resources"]["/XObject"]["/Im"]
        assert objects.pop(page.pop("/Contents")) \
            == ({}, f"q {across} 0 0 {down} 0 0 cm /Im Do Q".encode())
        assert page == {"/Type": "/Page", "/Parent": catalog["/Pages"],
                        "/MediaBox": ["0", "0", across, down],
                        "/Resources": {"/XObject": {"/Im": shown}}}
        image, compressed = objects.pop(shown)
        width, height, depth = map(image.pop, ["/Width", "/Height", "/BitsPerComponent"])
        colors = {"/DeviceGray": "1", "/DeviceRGB": "3"}[image.pop("/ColorSpace")]
        assert image == {"/Type": "/XObject", "/Subtype": "/Image", "/Filter": "/FlateDecode",
                         "/DecodeParms": {"/Predictor": "15", "/Colors": colors,
                                          "/BitsPerComponent": depth, "/Columns": width}}
        sheets.append(Sheet((float(across), float(down)),
                            *map(int, [width, height, colors, depth]), compressed))
    assert not objects
    return sheets
