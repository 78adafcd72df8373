#!/usr/bin/env python3
# Puts the largest page, a long register and some files that claim too much through the built program,
# $PROGRAM. This runs in an empty folder, and needs about 1 GB of memory.
import os
import struct
import subprocess
from pathlib import Path

MAX_SIDE = 65535


# The bytes start at offset 8. `starts` and `sizes` are offsets too, if a page has several strips.
def write_scan(folder, data, pages):
    file, link_at = bytearray(b"II*\0\0\0\0\0" + data), 4
    for width, height, strip_count, starts, sizes in pages:
        file[link_at : link_at + 4] = struct.pack("<I", len(file))
        fields = [(256, 1, width), (257, 1, height), (259, 1, 4), (262, 1, 0), (273, strip_count, starts)]
        fields += [(278, 1, height // strip_count), (279, strip_count, sizes)]
        file += struct.pack("<H", len(fields))
        file += b"".join(struct.pack("<HHII", tag, 4, count, value) for tag, count, value in fields)
        link_at = len(file)
        file += bytes(4)
    os.mkdir(folder)
    Path(f"{folder}/a.tif").write_bytes(file)


def run(*arguments):
    return subprocess.run([os.environ["PROGRAM"], *arguments], timeout=300, capture_output=True, text=True)


# What's restored has to pack to the very same library, which lists each page's digest.
def expect_round_trip(folder, page_count):
    assert run("pack", folder, f"{folder}-box").stdout.startswith(f"pages: {page_count:,},")
    assert run("unpack", f"{folder}-box", f"{folder}-out").returncode == 0
    assert run("pack", f"{folder}-out", f"{folder}-again").returncode == 0
    assert Path(f"{folder}-box/library").read_bytes() == Path(f"{folder}-again/library").read_bytes()


# In Group 4, a 1 is a row that's as white as the one above.
def white_rows(count):
    return ((1 << count) - 1 << -count % 8).to_bytes((count + 7) // 8, "big")


WHITE_ROWS = white_rows(MAX_SIDE)

write_scan("largest", WHITE_ROWS, [(MAX_SIDE, MAX_SIDE, 1, 8, 8192)])
expect_round_trip("largest", 1)

write_scan("register", white_rows(3508).ljust(8192, b"\0"), [(2000 + number, 3508, 1, 8, 8192) for number in range(500)])
expect_round_trip("register", 500)

# Reading all of each strip would take 1.3 TB.
size = 20_000_000
lists = struct.pack("<I", 8) * MAX_SIDE + struct.pack("<I", size) * MAX_SIDE
write_scan("spare", white_rows(1).ljust(size, b"\0") + lists, [(8, MAX_SIDE, MAX_SIDE, 8 + size, 8 + size + 4 * MAX_SIDE)])
expect_round_trip("spare", 1)

# Here those bytes are all rows.
write_scan("surplus", b"\xff" * size + lists, [(8, MAX_SIDE, MAX_SIDE, 8 + size, 8 + size + 4 * MAX_SIDE)])
refusal = run("pack", "surplus", "surplus-box")
assert refusal.returncode == 1 and refusal.stderr.endswith("a strip that goes on past its stated rows\n")

# These pages would take 500 GB.
write_scan("hollow", WHITE_ROWS, [(MAX_SIDE, MAX_SIDE, 1, 8, 4)] * 1000)
refusal = run("pack", "hollow", "hollow-box")
assert (refusal.returncode, refusal.stderr) == (1, "glyphs: hollow/a.tif: page 1: it has too few coded rows\n")
assert not Path("hollow-box").exists()

# In the next scan, the first page takes far longer to refuse than the rest, since each of its rows ends
# in a black dot. It's still the one that --skip-bad has to name.
write_scan("slow", b"\x5f" + white_rows(2 * MAX_SIDE), [(MAX_SIDE, MAX_SIDE, 1, 8, 16000)] + [(8, 100, 1, 8, 4)] * 99)
os.mkdir("mixed")
for folder in ["hollow", "largest", "register", "slow"]:
    os.link(f"{folder}/a.tif", f"mixed/{folder}.tif")
skipping = run("pack", "--skip-bad", "mixed", "mixed-box")
assert skipping.returncode == 1 and skipping.stdout.startswith("pages: 501,")
assert skipping.stderr.splitlines() == [
    "glyphs: mixed/hollow.tif: page 1: it has too few coded rows",
    "glyphs: mixed/slow.tif: page 1: it has too few coded rows",
    "glyphs: left out 2 bad scans",
]
