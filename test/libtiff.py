#!/usr/bin/env python3
# Has libtiff, which ordinary viewers use, write scans for the built program, $PROGRAM, and read what
# that gives back. This runs in an empty folder.
import ctypes
import ctypes.util
import itertools
import os
import random
import subprocess
import sys
from ctypes import byref, c_double, c_float, c_ssize_t, c_uint16, c_uint32, c_void_p
from pathlib import Path

library = ctypes.util.find_library("tiff")
if not library:
    Path(os.environ["SKIP_FILE"]).write_text("libtiff isn't installed")
    sys.exit()

tiff = ctypes.CDLL(library)
tiff.TIFFOpen.restype = c_void_p
rng = random.Random(1)

WIDTH, HEIGHT, BITS, COMPRESSION, PHOTOMETRIC, FILL_ORDER, STRIP_HEIGHT = 256, 257, 258, 259, 262, 266, 278
GEOMETRY = {274: c_uint16, 282: c_float, 283: c_float, 296: c_uint16}

complaints = []
complain = ctypes.CFUNCTYPE(None, ctypes.c_char_p, ctypes.c_char_p)(lambda *words: complaints.append(words))
tiff.TIFFSetErrorHandler(complain)
tiff.TIFFSetWarningHandler(complain)


def as_bytes(width, rows):
    return b"".join((row << (-width % 8)).to_bytes((width + 7) // 8, "big") for row in rows)


# A page is a width, a number for each row's dots, and its geometry. A style is some more tags.
def write(path, order, pages, styles):
    file = c_void_p(tiff.TIFFOpen(path.encode(), b"w" + order))
    for (width, rows, geometry), style in zip(pages, styles):
        for tag, value in {WIDTH: width, HEIGHT: len(rows), BITS: 1, **style, **geometry}.items():
            tiff.TIFFSetField(file, tag, c_double(value) if type(value) is float else value)
        flip = (1 << width) - 1 if style[PHOTOMETRIC] else 0
        for number, top in enumerate(range(0, len(rows), style[STRIP_HEIGHT])):
            strip = as_bytes(width, (row ^ flip for row in rows[top : top + style[STRIP_HEIGHT]]))
            tiff.TIFFWriteEncodedStrip(file, number, ctypes.create_string_buffer(strip), c_ssize_t(len(strip)))
        tiff.TIFFWriteDirectory(file)
    tiff.TIFFClose(file)


def field(file, tag, kind):
    value = kind()
    return value.value if tiff.TIFFGetField(file, tag, byref(value)) else None


def expect_pages(path, pages):
    file = c_void_p(tiff.TIFFOpen(path.encode(), b"r"))
    for number, (width, rows, geometry) in enumerate(pages, 1):
        assert (field(file, WIDTH, c_uint32), field(file, HEIGHT, c_uint32)) == (width, len(rows))
        assert (field(file, COMPRESSION, c_uint16), field(file, PHOTOMETRIC, c_uint16)) == (4, 0)
        for tag, kind in GEOMETRY.items():
            assert field(file, tag, kind) == geometry.get(tag), (path, number, tag)
        wanted = as_bytes(width, rows)
        found = ctypes.create_string_buffer(len(wanted))
        tiff.TIFFReadEncodedStrip(file, 0, found, c_ssize_t(len(wanted)))
        assert found.raw == wanted, (path, number)
        assert tiff.TIFFReadDirectory(file) == (number < len(pages)), (path, number)
    tiff.TIFFClose(file)


def run(*arguments):
    return subprocess.run([os.environ["PROGRAM"], *arguments], check=True, timeout=300, stdout=subprocess.PIPE).stdout


def random_page():
    width, rows, row = rng.randrange(1, 400), [], 0
    for _ in range(rng.randrange(1, 60)):
        row ^= (row >> 1 ^ row) & rng.getrandbits(width) | (1 << rng.randrange(width)) - 1 >> rng.randrange(9)
        rows.append(rng.choice([row, row, row, rng.getrandbits(width)]))
    resolution = {282: 300.0, 283: rng.choice([196.0, 118.5])}
    return width, rows, rng.choice([{}, resolution]) | rng.choice([{}, {274: rng.randint(1, 8), 296: rng.randint(1, 3)}])


styles = [
    {COMPRESSION: compression, PHOTOMETRIC: photometric, FILL_ORDER: fill_order, STRIP_HEIGHT: height}
    for compression, photometric, fill_order, height in itertools.product([4, 1, 32773], [0, 1], [1, 2], [1000, 7, 1])
]

# Under a white row, a row has to spell out its runs. Each color has every length up to 5,400 on the
# first page, and the second is as wide as a scan can be.
runs = [
    (5400, [row for black in range(5401) for row in ((1 << black) - 1, 0)], {}),
    (65535, [row for black in [*range(0, 65535, 641), 65535] for row in ((1 << black) - 1, 0)], {}),
]

scans = {"little.tif": [random_page() for _ in styles], "big.TIFF": [random_page() for _ in styles], "runs.tif": runs}
os.mkdir("scans")
for name, pages in scans.items():
    write(f"scans/{name}", b"b" if name == "big.TIFF" else b"l", pages, styles[::3] if pages is runs else styles)

wide = (100_001, [rng.getrandbits(100_001) >> 9000 for _ in range(2)], {})
Path("scans/wide.pbm").write_bytes(b"P4\n100001 2\n" + as_bytes(*wide[:2]))

run("pack", "scans", "box")
run("unpack", "box", "restored")
singles = {"wide.pbm": wide}
for name, pages in scans.items():
    expect_pages(f"restored/{name}", pages)
    singles |= {f"{name}.{number}": page for number, page in enumerate(pages, 1)}

for name, page in singles.items():
    Path("one.tif").write_bytes(run("extract", "--tiff", "box/library", f"box/{name}.page"))
    expect_pages("one.tif", [page])

assert not complaints, complaints
