#!/usr/bin/env python3
# Puts large pages that are nothing like typing through the built program, $PROGRAM. Each is the worst
# case for one part of it. This runs in an empty folder.
import os
import random
import subprocess
from pathlib import Path

WIDTH, HEIGHT = 2480, 3508
rng = random.Random(1)


def repeated(pattern):
    return int((pattern * WIDTH)[:WIDTH], 2)


def noise():
    return rng.getrandbits(WIDTH)


def nested_frames(y):
    depth = min(y, HEIGHT - 1 - y, WIDTH // 2)
    side = ("10" * WIDTH)[:depth]
    return int(side + "10"[depth % 2] * (WIDTH - 2 * depth) + side[::-1], 2)


# Each page is a width, a height, and a function that gives a row's dots as a number.
PAGES = {
    "one_dot": (1, 1, lambda y: 1),
    "blank": (WIDTH, HEIGHT, lambda y: 0),
    "black": (WIDTH, HEIGHT, lambda y: repeated("1")),
    "noise": (WIDTH, HEIGHT, lambda y: noise() & noise()),
    "most_marks": (WIDTH, HEIGHT, lambda y: 0 if y % 2 else repeated("10")),
    "most_runs": (WIDTH, HEIGHT, lambda y: repeated("10") >> (y % 2)),
    "nested_frames": (WIDTH, HEIGHT, nested_frames),
    "overlapping_boxes": (WIDTH, 750, lambda y: repeated("1000") >> (y % 4) if y % 250 else 0),
    "unlike_marks": (WIDTH, HEIGHT, lambda y: noise() & repeated("1" * 12 + "0") if y % 13 else 0),
    "tall": (1, 300_000, lambda y: rng.getrandbits(1)),
    "wide": (1_000_001, 1, lambda y: rng.getrandbits(1_000_001)),
}

os.mkdir("scans")
for name, (width, height, row) in PAGES.items():
    rows = ((row(y) << (-width % 8)).to_bytes((width + 7) // 8, "big") for y in range(height))
    Path(f"scans/{name}.pbm").write_bytes(b"P4\n%d %d\n" % (width, height) + b"".join(rows))

subprocess.run([os.environ["PROGRAM"], "pack", "scans", "box"], check=True, timeout=300)

# A second pack only succeeds if it makes the same files, which mustn't depend on the number of cores.
one_core = {**os.environ, "STET_CORES": "1"}
subprocess.run([os.environ["PROGRAM"], "pack", "scans", "box"], check=True, timeout=300, env=one_core)

subprocess.run([os.environ["PROGRAM"], "unpack", "box", "restored"], check=True, timeout=300)
for name in PAGES:
    assert Path(f"restored/{name}.pbm").read_bytes() == Path(f"scans/{name}.pbm").read_bytes(), name
