"""Writes a recording of an imaginary product, for trying demotrim.

usage: python3 example/record.py FOLDER [WIDTH HEIGHT EXTRA_FEATURES]

Each feature has a list, the list with a row picked, and a dialog over that. Billing's dialog is a
feature of its own, which survives a cut of billing.
"""
import json
import os
import random
import sys

PAPER, INK, BAR, PICKED = b"\xf6\xf7\xf9", b"\x30\x34\x3c", b"\x1f\x3a\x5f", b"\xcf\xe3\xff"
SECRET = b"\xd1\x13\x57"  # Billing's prices have this color, and its dialog covers them.

folder = sys.argv[1]
width, height, extra = map(int, sys.argv[2:]) if sys.argv[2:] else (640, 400, 0)
features = ["contacts", "billing", "reports"] + [f"extra-{n}" for n in range(extra)]
screens = []


def box(canvas, x, y, w, h, color):
    for row in range(y, y + h):
        canvas[3 * (row * width + x):3 * (row * width + x + w)] = color * w


def scribble(canvas, x, y, w, color, paper, seed):
    """Draws something as busy as a line of text."""
    rng = random.Random(seed)
    for row in range(y, y + 8):
        pixels = b"".join(rng.choices([color, paper], [1, 2], k=w))
        canvas[3 * (row * width + x):3 * (row * width + x + w)] = pixels


def button(label, role, to, x, y):
    return dict(label=label, role=role, to=to, x=x, y=y, width=80, height=20)


def record(canvas, name, links=(), **marks):
    with open(f"{folder}/{name}.ppm", "wb") as file:
        file.write(b"P6\n%d %d\n255\n" % (width, height) + canvas)
    buttons = list(links)
    if screens:
        screens[-1]["buttons"].append(button("Next", "next", name, width - 90, 10))
        buttons.append(button("Back", "back", screens[-1]["name"], width - 180, 10))
    screens.append(dict(name=name, picture=f"{name}.ppm", buttons=buttons, **marks))


os.makedirs(folder, exist_ok=True)
frame = bytearray(PAPER * width * height)
box(frame, 0, 0, width, 40, BAR)
box(frame, 0, 40, 100, height - 40, BAR)
menu = [button(name.title(), "link", name, 10, 50 + 30 * n) for n, name in enumerate(features[:3])]
for x, y in [(width - 90, 10), (width - 180, 10)] + [(link["x"], link["y"]) for link in menu]:
    box(frame, x, y, 80, 20, PICKED)
    scribble(frame, x + 10, y + 6, 60, INK, PICKED, x + y)

record(frame, "home", menu)
for feature in features:
    page = bytearray(frame)
    for y in range(60, height - 20, 24):
        scribble(page, 120, y, width // 2, INK, PAPER, f"{feature} {y}")
    if feature == "billing":
        scribble(page, width // 2, height // 2, 60, SECRET, PAPER, "prices")
    record(page, feature, features=[feature])
    box(page, 112, 76, width - 130, 4, PICKED)
    record(page, f"{feature}-row", features=[feature])
    box(page, width // 3, height // 3, width // 3, height // 3, PICKED)
    scribble(page, width // 3 + 20, height // 3 + 20, width // 4, INK, PICKED, feature)
    dialog = "upgrade" if feature == "billing" else f"{feature}-dialog"
    record(page, dialog, features=["upgrade" if feature == "billing" else feature])
record(frame, "sign-up", required=True, ending=True)

with open(f"{folder}/tour.json", "w") as file:
    json.dump({"screens": screens}, file, indent=1)
