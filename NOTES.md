# Notes

## Open questions about the spec
There are none.

## Rules that must always hold
A removed screen is one that's cut, dropped or pruned.

1. Every screen that I cut or drop is gone, and every other screen is still there, unless it's pruned.
   With `--prune`, the client's demo has exactly the screens that a viewer could reach without it,
   and every click on them leads where it would have.
2. Every surviving screen draws exactly the same pixels as before.
3. The client's file holds no pixel that appeared only on removed screens, and nothing of the label
   of a button that led to one.
4. No button leads to a removed screen, and a button between two survivors still works. A route
   changes only buttons that led to its OLD.
5. No cut or route lets a viewer get to a screen that they couldn't get to in the original demo.
6. A cut that strands a required screen is refused, and nothing is written. No cut is refused
   except for a reason that README.md gives.
7. The report names every dead end in the tour. Its list of screens that show parts of removed ones
   names exactly the survivors that share a square with a cut or dropped screen, as README.md
   defines that.
8. My original demo is never overwritten, and nothing is printed into a file that the command read.
   The report, which names the removed screens, never replaces a demo or ends up in the client's.
9. Neither the order of `--cut`, `--drop`, `--route` and `--prune`, nor giving one of those twice,
   changes the file or the report.
10. A saved report is, byte for byte, the one that was printed for the demo that was written.
11. Stopped while it's still working anything out, `trim` leaves the demo and the report as they were.

## Other rules
- Where a removed screen forks, a redirect takes the earlier of two survivors that are as near. It
  follows only one branch, even if the cut is then refused because only the other leads to a required
  screen.
- A trimmed demo that isn't smaller is still written, and the report says so.
- Demos don't come from strangers, so nothing limits their size.
- A required screen that couldn't be reached even before the cut gets the cut refused too.
- A route counts as used even if only a covered button takes it, or one on a survivor that can't be
  reached. A `next` or `back` button that gets to NEW without the route doesn't count.
- A refusal gives one reason, and names every screen that's at fault for it. Where routes disagree,
  that's their OLD.
- `show` marks a button that can't be clicked as `(covered)`.
- Dead ends are reported whether or not the cut caused them. In a tour with no ending, every screen
  that can be reached is one.
- `--out` replaces a file that's already there, unless it's one of the command's inputs. Then the
  exit code is 2, and nothing is written.
- `trim` and `pack` refuse an `--out` that's also their standard output, unless both are /dev/null.
- `--out` and `--report` may both be /dev/null.
- The report is saved before it's printed, so it's kept whole even if the printing is cut short, as
  by `| head`.
- A `--report` that's also standard output gets the report once, by printing. If that's a file with
  something in it already, as after `>>`, it counts as a FILE that can't be written, unless it's a demo.
- `pack`'s inputs are tour.json and every picture that it names, even if `pack` would stop at a
  mistake before it read that picture.
- `pack` refuses a name in tour.json that it doesn't know, two screens with one name, a button past
  a screen's edge, and a picture that's outside the folder or has `..` in its path.
- A picture's sides are from 1 to 65,535 pixels.
- On four cores, cutting half of 200 bar charts takes under 30 seconds at 3840x2160, or under 45 at
  1920x1080 over a texture, and drawing one takes under 10.
- With 1,000 side panels over one photograph of 1920x1080, `trim` takes under 3 GB, and `draw` under 1.
