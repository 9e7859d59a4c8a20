# Notes

## Open questions about the spec
- **What about a survivor that shows part of a removed screen,** such as a dialog over the billing
  page? It has to draw the same pixels, so those stay. The report names only the screens that were
  stored directly over a removed one. It misses the dialog's second step, which is stored over the
  first, and any screen that comes before the removed one. It could name every screen that shares
  pixels with one, but a common menu bar would put them all on the list.
- **Should a cut hide labels too?** The spec speaks only of pixels. A disabled or redirected button
  keeps its label, so "Acme's prices" can be read in the client's file even if no screen draws it.
  Blanking it would hide that, but a player may need it for a tooltip or a screen reader.
- **Is a trimmed demo always smaller?** It can't be. If several screens were small changes over one
  removed screen, they may need more bytes without it. Bases are also picked by an estimate, which
  can miss the best. Such a demo is still written, and the report says that it isn't smaller. It
  could be refused instead, but then that client would have no demo.
- **When is a button redirected, and when is it disabled?** The spec doesn't say. Next and back
  buttons skip over removed screens. A link is disabled, since a "Billing" link that opened some
  other page would mislead the client.
- **Should a redirect prefer a required screen?** Where a removed screen has two next buttons, it
  goes to the nearer survivor, or the earlier of two as near. So a cut is refused if only the other
  branch leads to a required screen. Taking that branch would allow the cut, and lose the first one.
- **Which button takes a click where several overlap?** The spec doesn't say, and there's no player
  here to ask. The last in the screen's list does, even if it's disabled, so a cut never uncovers a
  button. One that later buttons wholly cover stays in the demo, but doesn't count as a way to
  anywhere. A player with another rule could strand a screen that `trim` counts as reachable.
- **Do demos ever come from strangers?** They're assumed not to, so nothing limits their size. A
  forged file of 448 bytes, with 40 blank screens of 65535x65535, keeps `trim` busy for 20 seconds
  and takes 1 GB. A limit on pixels would stop that, but the spec gives none.

## Rules that must always hold
1. Every screen of a feature that I cut is gone, and every other screen is still there.
2. Every surviving screen draws exactly the same pixels as before.
3. Pixels that appeared only on removed screens are absent from the file.
4. No button leads to a removed screen, and a button between two survivors still works.
5. A cut that strands a required screen is refused, and nothing is written. No cut is refused
   except for a reason that README.md gives.
6. The report names every dead end in the tour.
7. My original demo is never overwritten.
8. A cut never lets a viewer get to a screen that they couldn't get to before.
9. The report, which names the removed screens, never ends up in the client's demo.

## Other rules
- A required screen that couldn't be reached even before the cut gets the cut refused too.
- A survivor that can't be reached, and isn't required, stays in the demo and is reported.
- A disabled button keeps its place, as its screen keeps the pixels that draw it.
- `show` marks a button that can't be clicked as `(covered)`.
- Dead ends are reported whether or not the cut caused them. In a tour with no ending, every screen
  that can be reached is one.
- `--out` replaces a file that's already there, unless it's one of the command's inputs.
- `trim` and `pack` refuse an `--out` that's also their standard output, unless both are /dev/null.
- `pack` refuses a name in tour.json that it doesn't know, two screens with one name, a button past
  a screen's edge, and a picture that's outside the folder or has `..` in its path.
- `trim`, `show` and `draw` refuse a demo in which two screens have one name.
- A picture's sides are from 1 to 65,535 pixels.
