# Reviews

## 2027-01-08, of 62f9f0f (after `--report`)
I found no wrong answer, lost data or panic. I found one input that's far too slow.

### Bug: a demo of bar charts takes minutes to trim
**Input:** 200 screens of 3840x2160, with a chart of 79 thin bars on a plain background.

    import json, os, random
    W, H = 3840, 2160
    os.makedirs("bars", exist_ok=True)  # The pictures take 5 GB.
    rng, screens = random.Random(1), []
    for n in range(200):
        page = bytearray(b"\xfa" * (3 * W * H))
        for x in range(10, W - 40, 48) if n else []:
            for y in range(rng.randrange(H // 2), H):
                page[3 * (y * W + x):3 * (y * W + x + 8)] = bytes([n, 9, 9]) * 8
        open(f"bars/{n}", "wb").write(b"P6\n%d %d\n255\n" % (W, H) + page)
        screens.append(dict(name=f"s{n}", picture=str(n), features=["x"] * (n % 2), ending=True))
    json.dump(dict(screens=screens), open("bars/tour.json", "w"))

    demotrim pack bars --out bars.demo
    demotrim trim bars.demo --cut x --out client.demo

**Right answer:** seconds. The file is 193 MB, and README.md gives 12 seconds for one of 200 MB, and
18 for 1.7 GB of photographs. A reporting product could have such screens, and the owner trims each
demo a dozen times.

**What it did:** `trim` took 114 seconds on four cores, and `draw` of the blank first screen took 44.
It happens at 1920x1080 too, where the background isn't plain:

| 200 screens of 1920x1080 | File | `pack` | `trim` | `draw` |
|-|-|-|-|-|
| Bars on one color | 47 MB | 3 s | 11 s | 6 s |
| Bars on a left-to-right gradient | 109 MB | 8 s | 32 s | 13 s |
| Bars on one faint texture (each byte 240 or 241 at random) | 456 MB | 44 s | 155 s | 61 s |
| For comparison: every screen different noise, like a photograph | 1,660 MB | 19 s | 18 s | 4 s |

These pictures are generated, and a demo with only a few such charts would lose only seconds.

### For the owner to decide
I saw each of these happen. README.md or NOTES.md already allows for the first four.
1. **A cut page can reach the client with no warning.** A survivor that was the billing page at half
   brightness, as behind a dialog, wasn't listed as showing part of it. Nor was a first screen that
   was an exact copy of it. Should the report say that it doesn't look for these?
2. **A saved report can describe another cut than the demo beside it.** In 2 of 60 tries, two trims
   at once to the same `--out` and `--report` left the demo of one and the report of the other. Is
   README.md's warning enough?
3. **`--report` replaces any file but this command's two demos.** `--report other.demo` replaced
   another client's demo with text, and exited with 0. Should it refuse a FILE that's a demo?
4. **A screen whose name has an `=`, such as `p?a=1`, can't be a route's OLD,** though `pack` accepts
   the name. The cut is refused, and the message names `p?a`.
5. **`trim whole.demo … >> whole.demo` adds the report to the original,** and exits with 0. The
   original is then refused as damaged. The user asked for that, but should rule 7 cover it?

### What I tried
- 5,600 cuts of 1,400 random tours, with drops, routes, pruning, covered buttons and odd names,
  against a model written from README.md. Refusals, the client's file, a drawn screen and every list
  in the report but "Rebuilt screens" all agreed. The saved report was always the printed one, and a
  refusal left both older files alone. Shuffled and repeated options changed nothing.
- 4,200 demos with one byte changed and the checksum mended, and 1,400 cut short. None panicked.
- `--report` with about 30 odd names, as either demo, a folder, a named pipe and standard error, given
  twice, through `tee`, and with standard output closed. A demo read from a pipe, and trimmed twice.
- `pack` with linked folders and pictures, odd file names, a byte order mark, and repeated or null keys.
- 200 full-HD spreadsheets with 1,500 buttons each, which took 5 seconds to trim.

## 2027-01-08, of a5878ba (a second look at the same code)
I found no new bug. The code hasn't changed since the review above, so its bug and its questions are
still open.

### For the owner to decide
I saw each of these happen, on generated demos. README.md or NOTES.md allows for all but the second.
1. **Ctrl-C can leave a new demo beside the old report, with no message.** Cutting half of 200
   scrolled pages of 1920x1080 replaced the demo after 7.5 seconds, and ended after 10.7. Stopped
   between the two, it left a demo of 100 screens and a report that said "Kept 199 of 200". It had
   printed nothing, so it looked as if nothing had been written. A later trim without `--report`
   leaves the old report too. Is README.md's warning about crashes enough?
2. **A 14 MB demo takes 10 GB of memory to trim, or to draw one screen of.** It had 1,000 screens of
   1920x1080: one photograph (random bytes), with a full-height side panel 240 pixels wide, in another
   color on each. `trim` took 45 seconds, and `draw` of the first screen took 12. README.md gives 0.9 GB
   for 1,000 screens, and says only of `pack` that it holds every picture. Must this fit a laptop?
3. **A trimmed demo can be much larger, though SPEC.md says "smaller".** Cutting one photograph of
   1280x720, whose 40 surviving copies each changed a different 320x72 part of it, turned 7.4 MB into
   10.9 MB. The report said that it wasn't smaller. Is that enough?
4. **A cut page that's scrolled reaches the client with no warning,** even by just 8 pixels, which
   keeps it on the grid of squares. Should the report look for these?
5. **The client's file can still name what was cut.** After `--cut billing`, it held a survivor's name
   `billing-help`, its feature `billing-addons`, and the label "Acme billing rates" of a button that
   was already disabled. The report mentioned none of them. Should it?
6. **A fork can get a cut refused that could have been made.** A cut screen had `next` buttons to an
   ending and to a required screen. The redirect took the ending, as it came earlier, so the cut was
   refused. Should the message suggest a `--route`?

### What I tried
- 600 random demos, 1 to 513 pixels wide. "Rebuilt screens" agreed with `show` before and after, and
  every survivor drew its recorded picture. The client's file had the same bytes as packing only the
  survivors, and two trims in turn gave the same file as one.
- A dozen clients trimmed at once into one folder, while the original was packed again. All were right.
- 90 trims stopped by SIGINT, SIGTERM or SIGKILL, a limit on file size, and 30 originals overwritten
  as they were read. No output was ever a part, and the next run removed any temporary file.
- Slips in options (`-out`, `--cut a b`, `--cut a,b`, an empty value, `--prune=false`), outputs named by
  `/dev/fd/3`, `/dev/stdin` or `missing/../`, and report names of 255 bytes or that aren't UTF-8.
- Screens whose names are empty, start with a dash, or have a line break, joiners or direction marks.
  Odd PPM headers, and sides of 65,535 pixels. A refusal that names 3,000 screens.
- Cutting half of 200 scrolled pages, 100 tables of 3840x2160, 20 pages of 1440x20000, or 100 screens
  with 8,641 buttons each, took 9 to 15 seconds. Half of 4,000 full-HD screens took 47, and two thirds
  of 30,000 tiny ones took 1.
