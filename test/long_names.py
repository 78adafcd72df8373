#!/usr/bin/env python3
# Gives the built program, $PROGRAM, scans with names of every length near a real disk's limit. Each
# has to come back, or else be a bad scan. This runs in an empty folder.
import itertools
import os
import struct
import subprocess


def tiff_of(page_count):
    fields = [(256, 8), (257, 1), (262, 0), (273, 8), (279, 1)]
    directory = struct.pack("<H", len(fields)) + b"".join(struct.pack("<HHII", tag, 4, 1, n) for tag, n in fields)
    file = b"II*\0"
    for _ in range(page_count):
        file += struct.pack("<I", len(file) + 4) + directory
    return file + bytes(4)


def run(*arguments):
    return subprocess.run([os.environ["PROGRAM"], *arguments], timeout=300, capture_output=True)


# Each has a scan's ending and its bytes, and what's added to its name for its last page's file.
KINDS = [
    (b".pbm", b"P1 1 1 1", ".page"),
    (b"1.tif", tiff_of(1), ".page"),
    (b"9.tif", tiff_of(9), ".9.page"),
    (b"10.tif", tiff_of(10), ".10.page"),
]

# The program holds a byte that isn't UTF-8 as a character like the last of these.
LETTERS = [b"a", "é".encode(), b"\xe9", "\U0010fe80".encode()]

os.mkdir("scans")
good, bad = set(), set()
for (ending, contents, added), letter, size in itertools.product(KINDS, LETTERS, range(246, 256)):
    name = (letter * (236 // len(letter))).ljust(size - len(ending), b"x") + ending
    with open(b"scans/" + name, "wb") as scan:
        scan.write(contents)
    (good if size + len(added) <= 255 else bad).add(name)

assert run("pack", "scans", "box").returncode == 1 and not os.path.exists("box")

skipping = run("pack", "--skip-bad", "scans", "box")
assert skipping.returncode == 1 and skipping.stdout.startswith(b"pages: ")
assert len({line for line in skipping.stderr.splitlines() if b": its name is too long" in line}) == len(bad)
assert run("unpack", "box", "out").returncode == 0 and set(os.listdir(b"out")) == good
