#!/usr/bin/env python3
# Ctrl-C between the two saves leaves a new demo beside an old report, so no work may be left for
# then. This counts the processor's time, which a slow disk or a busy machine doesn't add to.
import os, pathlib, random, subprocess, time
from helpers import record, run

# All but the first screen show one busy page, so the report takes much of the work.
size = 3 * 1920 * 1080
screens = [dict(name=f"s{n}", picture="page" if n else "blank", features=["x"] * (n % 2))
           for n in range(100)]
pictures = [("blank", bytes(size)), ("page", random.Random(1).randbytes(size))]
record("tour", screens, 1920, 1080, pictures)
run("pack tour --out whole.demo")

command = [os.environ["PROGRAM"], *"trim whole.demo --cut x --out client.demo --report report".split()]
trim = subprocess.Popen(command, stdout=subprocess.DEVNULL)


def ticks_when_saved(path):
    deadline = time.monotonic() + 60
    while not os.path.exists(path):
        assert time.monotonic() < deadline, f"{path} wasn't saved"
        time.sleep(0.001)
    fields = pathlib.Path(f"/proc/{trim.pid}/stat").read_text().rpartition(")")[2].split()
    return int(fields[11]) + int(fields[12])


demo, report = ticks_when_saved("client.demo"), ticks_when_saved("report")
assert trim.wait() == 0
assert report - demo <= 1 + report / 20, f"{report - demo} of {report} ticks came between the saves"
