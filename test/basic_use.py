#!/usr/bin/env python3
# The built program explains itself, and reads and writes real files.
from helpers import read, run, with_demo

assert b"usage" in run("--help")
run("show missing", exit_code=2, error_has="no such file or folder")


@with_demo
def a_screen_is_drawn_as_it_was_recorded():
    run("draw whole.demo a --out drawn.ppm")
    assert read("drawn.ppm") == read("tour/a.ppm")
