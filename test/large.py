#!/usr/bin/env python3
# Cuts half of 200 full-HD screens. All but the first show one busy page, so every survivor shares
# nearly every square with every cut screen.
import random
from helpers import read, record, run

rng = random.Random(1)
rows = [b"".join(rng.choice([b"aaa" * 2 + b"bbb" * 6, b"ccc" * 5 + b"ddd" * 3]) for _ in range(240))
        for _ in range(1080)]
pictures = {"blank": b"w" * (3 * 1920 * 1080), "page": b"".join(rows)}
pictures["dialog"] = b"w" * (3 * 1920 * 16) + b"".join(rows[16:])


def link(to, x=0):
    return dict(label="Open", to=f"s{to}", x=x, y=0, width=1, height=1)


def glimpses(survivors):
    return [f"Screens that show parts of removed ones ({len(survivors)}):"] + [
        f"  s{n}: 31,920 squares of s1, within 1920x1064 at 0,16" for n in survivors]


# The first screen leads to each page, and each page to the dialog after it.
menu = [link(n, n) for n in range(1, 200, 2)]
screens = [dict(name="s0", picture="blank", ending=True, buttons=menu)]
for n in range(1, 200):
    page = dict(picture="page", features=["x"], buttons=[link((n + 1) % 200)])
    screens.append(dict(name=f"s{n}", **(page if n % 2 else dict(picture="dialog"))))
record("tour", screens, 1920, 1080, pictures.items())
run("pack tour --out whole.demo")

lines = run("trim whole.demo --cut x --out client.demo", timeout=30).decode().splitlines()
assert lines[102:202] == glimpses(range(2, 200, 2))

# Drops the same screens, and routes 50 of them each to the next. The other 49 survivors are pruned.
drops = " ".join(f"--drop s{n}" for n in range(1, 200, 2))
routes = " ".join(f"--route s{n}=s{n + 1}" for n in range(1, 100, 2))
report = run(f"trim whole.demo {drops} {routes} --prune --out client.demo --report saved", timeout=30)
assert read("saved") == report
lines = report.decode().splitlines()
assert lines[0].startswith("Kept 51 of 200 screens")
assert sum(line.endswith("(pruned)") for line in lines) == 49
assert lines[151:202] == glimpses(range(2, 101, 2))
