#!/bin/sh
# Cuts half of 200 full-HD screens. All but the first show one busy page, so every survivor shares
# nearly every square with every removed screen.
set -eu

mkdir tour
python3 - <<'END'
import json, random

rng = random.Random(1)
rows = [b"".join(rng.choice([b"aaa" * 2 + b"bbb" * 6, b"ccc" * 5 + b"ddd" * 3]) for _ in range(240))
        for _ in range(1080)]
pictures = {"blank": b"w" * (3 * 1920 * 1080), "page": b"".join(rows)}
pictures["dialog"] = b"w" * (3 * 1920 * 16) + b"".join(rows[16:])
for name, pixels in pictures.items():
    with open(f"tour/{name}", "wb") as file:
        file.write(b"P6\n1920 1080\n255\n" + pixels)

def link(to, x=0):
    return dict(label="Open", to=f"s{to}", x=x, y=0, width=1, height=1)

# The first screen leads to each page, and each page to the dialog after it.
menu = [link(n, n) for n in range(1, 200, 2)]
screens = [dict(name="s0", picture="blank", ending=True, buttons=menu)]
for n in range(1, 200):
    page = dict(picture="page", features=["x"], buttons=[link((n + 1) % 200)])
    screens.append(dict(name=f"s{n}", **(page if n % 2 else dict(picture="dialog"))))
with open("tour/tour.json", "w") as file:
    json.dump({"screens": screens}, file)
END

"$PROGRAM" pack tour --out whole.demo > /dev/null
timeout 30 "$PROGRAM" trim whole.demo --cut x --out client.demo > report
{
  echo 'Screens that show parts of removed ones (99):'
  seq -f '  s%g: 31,920 squares of s1, within 1920x1064 at 0,16' 2 2 198
} > expected
sed -n '103,202p' report | cmp - expected

# Drops the same screens, and routes 50 of them each to the next. The other 49 survivors are pruned.
drops=$(seq -f '--drop s%g' 1 2 199)
routes=$(for n in $(seq 1 2 99); do echo "--route s$n=s$((n + 1))"; done)
timeout 30 "$PROGRAM" trim whole.demo $drops $routes --prune --out client.demo --report saved > report
cmp saved report
grep -q '^Kept 51 of 200 screens' report
[ "$(grep -c '(pruned)$' report)" = 49 ]
{
  echo 'Screens that show parts of removed ones (50):'
  seq -f '  s%g: 31,920 squares of s1, within 1920x1064 at 0,16' 2 2 100
} > expected
sed -n '152,202p' report | cmp - expected
