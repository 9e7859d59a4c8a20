#!/usr/bin/env python3
# Measures the memory that long demos take. Run it by hand on four cores, in an empty folder, with
# the built program in PROGRAM. Packing takes 10 GB of memory, and the pictures 6 GB of disk.
import pathlib, sys

sys.path.insert(0, str(pathlib.Path(__file__).parent.parent / "test"))
from demos import costs, photograph


def check(decorate):
    found = costs(1000, 1920, 1080, photograph, decorate)
    assert pathlib.Path("whole.demo").stat().st_size < 30_000_000, "this demo isn't a small one"
    for command, cost in found.items():
        case = f"{command} of {decorate.__name__} took {cost.megabytes:.0f} MB"
        print(case)
        assert command == "pack" or cost.megabytes < (2800 if command == "trim" else 950), case


def side_panel(rng, page):
    page.fill(0, 0, 240, page.height)


def edge_lines(rng, page):
    for x in [0, page.width - 1]:
        page.fill(x, 0, x + 1, page.height)


# After a plain first screen, every survivor shares the rest of the photograph with every cut screen.
def middle_panel(rng, page):
    if page.number:
        page.fill(901, 0, 1001, page.height)
    else:
        page.fill(0, 0, page.width, page.height)


# Each of these changes every row of every screen, and adds little to the file.
for decorate in [side_panel, edge_lines, middle_panel]:
    check(decorate)
