#!/usr/bin/env python3
# Measures the memory that long demos take. Run it by hand on four cores, in an empty folder, with
# the built program in PROGRAM. Packing takes 10 GB of memory, and the pictures 6 GB of disk.
import pathlib, sys

sys.path.insert(0, str(pathlib.Path(__file__).parent.parent / "test"))
from demos import costs, photograph


def check(decorate):
    for command, cost in costs(1000, 1920, 1080, photograph, decorate).items():
        case = f"{command} of {decorate.__name__} took {cost.megabytes:.0f} MB"
        print(case)
        assert command == "pack" or cost.megabytes < (2800 if command == "trim" else 950), case


def side_panel(rng, page):
    page.fill(0, 0, 240, page.height)


def thin_lines(rng, page):
    for _ in range(4):
        x = rng.randrange(page.width)
        page.fill(x, 0, x + 1, page.height)


def speck_in_each_row(rng, page):
    for y in range(page.height):
        x = rng.randrange(page.width)
        page.fill(x, y, x + 1, y + 1)


# Each of these changes every row of every screen, and adds little to the file.
for decorate in [side_panel, thin_lines, speck_in_each_row]:
    check(decorate)
