#!/bin/sh
# Cuts half of 200 full-HD screens. All but the first show one busy page, so every survivor shares
# nearly every square with every removed screen.
set -eu

mkdir tour
python3 - <<'END'
import json, random

rng = random.Random(1)
rows = [b"".join(rng.choice([b"aaa" * 2 + b"bbb" * 6, b"ccc" * 5 + b"ddd" * 3]) for _ in range(240))
        for _ in range(1080)]
pictures = {"blank": b"w" * (3 * 1920 * 1080), "page": b"".join(rows)}
pictures["dialog"] = b"w" * (3 * 1920 * 16) + b"".join(rows[16:])
for name, pixels in pictures.items():
    with open(f"tour/{name}", "wb") as file:
        file.write(b"P6\n1920 1080\n255\n" + pixels)

screens = [dict(name="s0", picture="blank", ending=True)]
for n in range(1, 200):
    marks = dict(picture="page", features=["x"]) if n % 2 else dict(picture="dialog")
    screens.append(dict(name=f"s{n}", **marks))
with open("tour/tour.json", "w") as file:
    json.dump({"screens": screens}, file)
END

"$PROGRAM" pack tour --out whole.demo > /dev/null
timeout 30 "$PROGRAM" trim whole.demo --cut x --out client.demo > report
{
  echo 'Screens that show parts of removed ones (99):'
  seq -f '  s%g: 31,920 squares of s1, within 1920x1064 at 0,16' 2 2 198
} > expected
sed -n '103,202p' report | cmp - expected
