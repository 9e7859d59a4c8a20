#!/usr/bin/env python3
# Points each command's standard output and standard error at the files that it reads, however it
# would otherwise have ended. It has to exit with 2, and leave every file as it was.
import contextlib, itertools, json, os, pathlib, subprocess


def run(command, **streams):
    return subprocess.run([os.environ["PROGRAM"], *command.split()], timeout=30, **streams)


def record(folder, pictures, names="abc"):
    os.mkdir(folder)
    for name in "abc":
        pathlib.Path(folder, name).write_bytes(b"P6\n1 1\n255\n" + name.encode() * 3)
    pathlib.Path(folder, "junk").write_text("GIF89a")
    os.symlink("loop", f"{folder}/loop")
    screens = [dict(name=name, picture=picture) for name, picture in zip(names, pictures)]
    pathlib.Path(folder, "tour.json").write_text(json.dumps(dict(screens=screens)))


def every_file():
    return {path: path.read_bytes() for path in pathlib.Path().rglob("*") if path.is_file()}


record("crm", ["a", "b", "c"])
record("twins", ["a", "b", "c"], names="aac")
mistakes = ["junk", "missing", "loop", "../crm/a"]
for number, picture in enumerate(mistakes):
    record(f"bad{number}", [picture, "b", "c"])
record("torn", [])
pathlib.Path("torn/tour.json").write_text("{")
for name in ["whole.demo", "other.demo"]:
    run(f"pack crm --out {name}", stdout=subprocess.DEVNULL, check=True)
os.symlink("whole.demo", "symbolic")
os.link("whole.demo", "hard")
pathlib.Path("torn.demo").write_text("CLKDEMO")

# Each command, and its inputs.
cases = [(f"show {name}", [name]) for name in ["whole.demo", "symbolic", "hard", "torn.demo"]]
cases += [(f"draw whole.demo {screen} --out new", ["whole.demo"]) for screen in ["a", "nobody"]]
for options in ["--drop b", "--drop a", "--drop b --report saved", "--drop b --route b", ""]:
    for out in ["new", "missing/new", "whole.demo", "/dev/stdout"]:
        cases.append((f"trim whole.demo {options} --out {out}", ["whole.demo"]))
cases.append(("trim whole.demo --drop b --out new --report other.demo", ["whole.demo", "other.demo"]))
cases.append(("pack torn --out new", ["torn/tour.json"]))
for folder in ["crm", "twins"] + [f"bad{number}" for number in range(len(mistakes))]:
    for out in ["new", f"{folder}/tour.json", f"{folder}/b", "/dev/stdout"]:
        cases.append((f"pack {folder} --out {out}", [f"{folder}/tour.json", f"{folder}/c"]))

before = every_file()
for command, inputs in cases:
    for (out, err), mode in itertools.product(itertools.product([None, *inputs], repeat=2), ["ab", "r+b"]):
        if not out and not err:
            continue
        with contextlib.ExitStack() as files:
            stdout, stderr = (
                files.enter_context(open(name, mode)) if name else subprocess.PIPE for name in (out, err))
            result = run(command, stdout=stdout, stderr=stderr)
        case = f"{command}, with output to {out} and errors to {err}"
        assert every_file() == before, f"{case}: a file changed"
        assert result.returncode == 2 and not result.stdout, f"{case}: {result}"
        assert err or f"{out}: standard output" in result.stderr.decode(), f"{case}: {result}"

# Any other file may be printed into, and only an ordinary one is refused.
with open("crm/junk", "ab") as log:
    run("pack crm --out new", stdout=log, stderr=log, check=True)
assert pathlib.Path("crm/junk").read_text().startswith("GIF89a3 screens of 1x1")
assert b"isn't a demo" in run("show /dev/null", stdout=subprocess.DEVNULL, stderr=subprocess.PIPE).stderr
