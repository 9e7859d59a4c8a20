#!/usr/bin/env python3
# Points each command's standard output and standard error at the files that it reads, however it
# would otherwise have ended. It has to exit with 2, and leave every file as it was.
import itertools, os, pathlib
from helpers import read, record, run


# The folder also has a file that's no picture, and a link that leads to itself.
def record_with_junk(folder, pictures, names="abc"):
    screens = [dict(name=name, picture=picture) for name, picture in zip(names, pictures)]
    record(folder, screens, 1, 1, [(name, name.encode() * 3) for name in "abc"])
    pathlib.Path(folder, "junk").write_text("GIF89a")
    os.symlink("loop", f"{folder}/loop")


def every_file():
    return {path: path.read_bytes() for path in pathlib.Path().rglob("*") if path.is_file()}


record_with_junk("crm", ["a", "b", "c"])
record_with_junk("twins", ["a", "b", "c"], names="aac")
mistakes = ["junk", "missing", "loop", "../crm/a"]
for number, picture in enumerate(mistakes):
    record_with_junk(f"bad{number}", [picture, "b", "c"])
record_with_junk("torn", [])
pathlib.Path("torn/tour.json").write_text("{")
for name in ["whole.demo", "other.demo"]:
    run(f"pack crm --out {name}")
os.symlink("whole.demo", "symbolic")
os.link("whole.demo", "hard")
pathlib.Path("torn.demo").write_text("CLKDEMO")

# Each command, and its inputs.
cases = [(f"show {name}", [name]) for name in ["whole.demo", "symbolic", "hard", "torn.demo"]]
cases += [(f"draw whole.demo {screen} --out new", ["whole.demo"]) for screen in ["a", "nobody"]]
for options in ["--drop b", "--drop a", "--drop b --report saved", "--drop b --route b", ""]:
    for out in ["new", "missing/new", "whole.demo", "/dev/stdout"]:
        cases.append((f"trim whole.demo {options} --out {out}", ["whole.demo"]))
cases.append(("trim whole.demo --drop b --out new --report other.demo", ["whole.demo", "other.demo"]))
cases.append(("pack torn --out new", ["torn/tour.json"]))
for folder in ["crm", "twins"] + [f"bad{number}" for number in range(len(mistakes))]:
    for out in ["new", f"{folder}/tour.json", f"{folder}/b", "/dev/stdout"]:
        cases.append((f"pack {folder} --out {out}", [f"{folder}/tour.json", f"{folder}/c"]))

before = every_file()
for command, inputs in cases:
    # >> adds to a file, and <> writes over its start.
    for out, err, mode in itertools.product([None, *inputs], [None, *inputs], [">>", "<>"]):
        if not out and not err:
            continue
        case = command + (f" 1{mode} {out}" if out else "") + (f" 2{mode} {err}" if err else "")
        message = "" if err else f"{out}: standard output would be printed into it"
        assert run(case, exit_code=2, error_has=message, timeout=30) == b"", case
        assert every_file() == before, f"{case}: a file changed"

# Any other file may be printed into, and only an ordinary one is refused.
run("pack crm --out new >> crm/junk 2>&1")
assert read("crm/junk").startswith(b"GIF89a3 screens of 1x1")
run("show /dev/null > /dev/null", exit_code=2, error_has="isn't a demo")
