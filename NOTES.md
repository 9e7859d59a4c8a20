# Notes

## Open questions about the spec
- **Should the report warn when the first screen itself shows part of a removed page?** Squares that
  the first screen has are left out, so that a menu bar doesn't put every screen on the list. So if
  the tour opens with a dialog over the billing page, neither it nor any other screen is listed for
  the squares that it shows. README.md says to look at the first screen.

## Rules that must always hold
1. Every screen of a feature that I cut is gone, and every other screen is still there.
2. Every surviving screen draws exactly the same pixels as before.
3. Pixels that appeared only on removed screens are absent from the file.
4. No button leads to a removed screen, and a button between two survivors still works.
5. A cut that strands a required screen is refused, and nothing is written. No cut is refused
   except for a reason that README.md gives.
6. The report names every dead end in the tour.
7. My original demo is never overwritten.
8. A cut never lets a viewer get to a screen that they couldn't get to before.
9. The report, which names the removed screens, never ends up in the client's demo.
10. The report's list of screens that show parts of removed ones names exactly the survivors that
    share a square with a removed screen, as README.md defines that.
11. The client's file holds nothing of the label of a button that led to a removed screen.

## Other rules
- Where a removed screen forks, a redirect takes the nearer survivor, or the earlier of two as near,
  even if the cut is then refused because only the other branch leads to a required screen.
- A trimmed demo that isn't smaller is still written, and the report says so.
- Demos don't come from strangers, so nothing limits their size.
- A required screen that couldn't be reached even before the cut gets the cut refused too.
- A survivor that can't be reached, and isn't required, stays in the demo and is reported.
- A disabled button keeps its place, as its screen keeps the pixels that draw it.
- `show` marks a button that can't be clicked as `(covered)`.
- Dead ends are reported whether or not the cut caused them. In a tour with no ending, every screen
  that can be reached is one.
- `--out` replaces a file that's already there, unless it's one of the command's inputs.
- `trim` and `pack` refuse an `--out` that's also their standard output, unless both are /dev/null.
- `pack` refuses a name in tour.json that it doesn't know, two screens with one name, a button past
  a screen's edge, and a picture that's outside the folder or has `..` in its path.
- `trim`, `show` and `draw` refuse a demo in which two screens have one name.
- A picture's sides are from 1 to 65,535 pixels.
