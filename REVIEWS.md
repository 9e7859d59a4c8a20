# Reviews

## 2027-01-08, of 62f9f0f (after `--report`)
I found no wrong answer, lost data or panic. I found one input that's far too slow.

### Bug: a demo of bar charts takes minutes to trim
**Input:** 200 screens of 3840x2160, with a chart of 79 thin bars on a plain background.

    import json, os, random
    W, H = 3840, 2160
    os.makedirs("bars", exist_ok=True)  # The pictures take 5 GB.
    rng, screens = random.Random(1), []
    for n in range(200):
        page = bytearray(b"\xfa" * (3 * W * H))
        for x in range(10, W - 40, 48) if n else []:
            for y in range(rng.randrange(H // 2), H):
                page[3 * (y * W + x):3 * (y * W + x + 8)] = bytes([n, 9, 9]) * 8
        open(f"bars/{n}", "wb").write(b"P6\n%d %d\n255\n" % (W, H) + page)
        screens.append(dict(name=f"s{n}", picture=str(n), features=["x"] * (n % 2), ending=True))
    json.dump(dict(screens=screens), open("bars/tour.json", "w"))

    demotrim pack bars --out bars.demo
    demotrim trim bars.demo --cut x --out client.demo

**Right answer:** seconds. The file is 193 MB, and README.md gives 12 seconds for one of 200 MB, and
18 for 1.7 GB of photographs. A reporting product could have such screens, and the owner trims each
demo a dozen times.

**What it did:** `trim` took 114 seconds on four cores, and `draw` of the blank first screen took 44.
It happens at 1920x1080 too, where the background isn't plain:

| 200 screens of 1920x1080 | File | `pack` | `trim` | `draw` |
|-|-|-|-|-|
| Bars on one color | 47 MB | 3 s | 11 s | 6 s |
| Bars on a left-to-right gradient | 109 MB | 8 s | 32 s | 13 s |
| Bars on one faint texture (each byte 240 or 241 at random) | 456 MB | 44 s | 155 s | 61 s |
| For comparison: every screen different noise, like a photograph | 1,660 MB | 19 s | 18 s | 4 s |

These pictures are generated, and a demo with only a few such charts would lose only seconds.

### For the owner to decide
I saw each of these happen. README.md or NOTES.md already allows for the first four.
1. **A cut page can reach the client with no warning.** A survivor that was the billing page at half
   brightness, as behind a dialog, wasn't listed as showing part of it. Nor was a first screen that
   was an exact copy of it. Should the report say that it doesn't look for these?
2. **A saved report can describe another cut than the demo beside it.** In 2 of 60 tries, two trims
   at once to the same `--out` and `--report` left the demo of one and the report of the other. Is
   README.md's warning enough?
3. **`--report` replaces any file but this command's two demos.** `--report other.demo` replaced
   another client's demo with text, and exited with 0. Should it refuse a FILE that's a demo?
4. **A screen whose name has an `=`, such as `p?a=1`, can't be a route's OLD,** though `pack` accepts
   the name. The cut is refused, and the message names `p?a`.
5. **`trim whole.demo … >> whole.demo` adds the report to the original,** and exits with 0. The
   original is then refused as damaged. The user asked for that, but should rule 7 cover it?

### What I tried
- 5,600 cuts of 1,400 random tours, with drops, routes, pruning, covered buttons and odd names,
  against a model written from README.md. Refusals, the client's file, a drawn screen and every list
  in the report but "Rebuilt screens" all agreed. The saved report was always the printed one, and a
  refusal left both older files alone. Shuffled and repeated options changed nothing.
- 4,200 demos with one byte changed and the checksum mended, and 1,400 cut short. None panicked.
- `--report` with about 30 odd names, as either demo, a folder, a named pipe and standard error, given
  twice, through `tee`, and with standard output closed. A demo read from a pipe, and trimmed twice.
- `pack` with linked folders and pictures, odd file names, a byte order mark, and repeated or null keys.
- 200 full-HD spreadsheets with 1,500 buttons each, which took 5 seconds to trim.
