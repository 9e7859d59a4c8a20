#!/usr/bin/env python3
# A picture's whole path will do, but no path or link may lead out of the recording's folder.
import os, shutil
from helpers import record, run


def pack(picture, **ending):
    record("tour", [dict(name="a", picture=picture)], 1, 1, [("a.ppm", b"abc")])
    run("pack tour --out one.demo", **ending)


pack(os.path.abspath("tour/a.ppm"))

shutil.copy("tour/a.ppm", "outside.ppm")
pack(os.path.abspath("outside.ppm"), exit_code=2, error_has="isn't inside the folder")

os.symlink("..", "tour/up")
for picture in ["./up/outside.ppm", os.path.abspath("tour/up/outside.ppm")]:
    pack(picture, exit_code=2, error_has="access is denied")
