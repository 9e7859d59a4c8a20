# Notes

## Open questions about the spec
- **What should `--report other.demo >> other.demo` do, or the same with `2>>`?** A FILE that's a demo
  gets exit code 3 and a printed report, but here the printing would damage it. Rules 16 and 17 come
  first, so that demo counts as an input: the exit code is 2, and nothing is written.

## Rules that must always hold
A removed screen is one that's cut, dropped or pruned.

1. Every screen that I cut or drop is gone, and every other screen is still there, unless it's pruned.
2. Every surviving screen draws exactly the same pixels as before.
3. Pixels that appeared only on removed screens are absent from the file.
4. No button leads to a removed screen, and a button between two survivors still works.
5. A cut that strands a required screen is refused, and nothing is written. No cut is refused
   except for a reason that README.md gives.
6. The report names every dead end in the tour.
7. My original demo is never overwritten.
8. No cut or route lets a viewer get to a screen that they couldn't get to in the original demo.
9. The report, which names the removed screens, never ends up in the client's demo.
10. The report's list of screens that show parts of removed ones names exactly the survivors that
    share a square with a cut or dropped screen, as README.md defines that.
11. The client's file holds nothing of the label of a button that led to a removed screen.
12. A route changes only buttons that led to its OLD.
13. With `--prune`, the client's demo has exactly the screens that a viewer could reach without it,
    and every click on them leads where it would have.
14. Neither the order of the options nor giving one twice changes the file or the report.
15. A saved report is, byte for byte, the one that was printed for the demo that was written.
16. A report never replaces a demo.
17. Nothing is printed into a file that the command read.
18. Stopped while it's still working anything out, `trim` leaves the demo and the report as they were.

## Other rules
- Where a removed screen forks, a redirect takes the nearer survivor, or the earlier of two as near,
  even if the cut is then refused because only the other branch leads to a required screen.
- A trimmed demo that isn't smaller is still written, and the report says so.
- Demos don't come from strangers, so nothing limits their size.
- A required screen that couldn't be reached even before the cut gets the cut refused too.
- A survivor that can't be reached, and isn't required, stays in the demo and is reported, unless
  there's a `--prune`.
- A route counts as used even if only a covered button takes it, or one on a survivor that can't be
  reached. A `next` or `back` button that gets to NEW by the old rules doesn't count.
- A refusal gives one reason, and names every screen that's at fault for it. Where routes disagree,
  that's their OLD.
- A disabled button keeps its place, as its screen keeps the pixels that draw it.
- `show` marks a button that can't be clicked as `(covered)`.
- Dead ends are reported whether or not the cut caused them. In a tour with no ending, every screen
  that can be reached is one.
- `--out` replaces a file that's already there, unless it's one of the command's inputs. Then the
  exit code is 2, and nothing is written.
- `trim` and `pack` refuse an `--out` that's also their standard output, unless both are /dev/null.
- The report is saved after the demo and before it's printed, so it's kept whole even if the
  printing is cut short, as by `| head`.
- A `--report` that's also standard output gets the report once, by printing. If that's a file with
  something in it already, as after `>>`, it counts as a FILE that can't be written, unless it's a demo.
- `pack`'s inputs are tour.json and every picture that it names, even if `pack` would stop at a
  mistake before it read that picture.
- `--out` and `--report` may both be /dev/null.
- `pack` refuses a name in tour.json that it doesn't know, two screens with one name, a button past
  a screen's edge, and a picture that's outside the folder or has `..` in its path.
- `trim`, `show` and `draw` refuse a demo in which two screens have one name.
- On four cores, cutting half of 200 bar charts takes under 30 seconds at 3840x2160, or under 45 at
  1920x1080 over a texture, and drawing one takes under 10.
- With 1,000 side panels over one photograph of 1920x1080, `trim` takes under 3 GB, and `draw` under 1.
- A picture's sides are from 1 to 65,535 pixels.
