# What the scripts share. Each runs in an empty folder, with the built program's path in $PROGRAM.
import json, os, pathlib, subprocess


# Writes a recording. `pictures` gives each file's name and pixels, and may make them one at a time.
def record(folder, screens, width, height, pictures):
    os.makedirs(folder, exist_ok=True)
    for name, pixels in pictures:
        pathlib.Path(folder, name).write_bytes(b"P6\n%d %d\n255\n" % (width, height) + pixels)
    pathlib.Path(folder, "tour.json").write_text(json.dumps(dict(screens=screens)))


# Runs the program and checks how it ended, and returns what it printed. The arguments are as in a
# shell, so they may redirect its streams, which are otherwise pipes.
def run(arguments, exit_code=0, error_has="", timeout=None):
    command = f'exec "$PROGRAM" {arguments}'
    result = subprocess.run(command, shell=True, capture_output=True, timeout=timeout)
    assert result.returncode == exit_code and error_has.encode() in result.stderr, result
    assert exit_code or not result.stderr, result
    return result.stdout


def read(path):
    return pathlib.Path(path).read_bytes()


# The command that most checks start from. Its output is still to be named.
CUT = "trim whole.demo --cut x"


# Runs the function at once, in a folder of its own. That has a recording of two screens in tour/,
# and whole.demo that's made from it. The second screen has the feature x.
def with_demo(check):
    os.mkdir(check.__name__)
    os.chdir(check.__name__)
    screens = [dict(name="a", picture="a.ppm", ending=True),
               dict(name="b", picture="a.ppm", features=["x"])]
    record("tour", screens, 1, 1, [("a.ppm", b"abc")])
    run("pack tour --out whole.demo")
    check()
    os.chdir("..")
