#!/usr/bin/env python3
# Times long demos of bar charts. Run it by hand on four cores, in an empty folder, with the built
# program in PROGRAM. The pictures take 5 GB of disk.
import pathlib, sys

sys.path.insert(0, str(pathlib.Path(__file__).parent.parent / "test"))
from demos import bars, costs, plain, texture

for width, height, background, trim_seconds in [(3840, 2160, plain, 30), (1920, 1080, texture, 45)]:
    for command, cost in costs(200, width, height, background, bars).items():
        case = f"{command} of bars on {background.__name__} took {cost.seconds:.1f} seconds"
        print(case)
        assert command == "pack" or cost.seconds < (trim_seconds if command == "trim" else 10), case
