# Reviews

## 2027-01-08, at 90b00fc

Places are in cells. "The cup" is one press of Mirror on the Empty table, from (70, 85) through (77, 85)
to (77, 55).

### Bugs

1. **In a pause, raisins that were erased still count toward the 24, so others vanish.**
   - Input: in Still life, press Paused. Drop a raisin at (30, 15) and erase it, and do that 24 times.
     Or drop 21 along y = 10, rub them all out with one drag, and drop one more.
   - Right: the tumbler keeps its three raisins. README.md has one make way only "for a 25th", and there
     were just four on the table when the last was dropped.
   - Seen: from the 22nd drop on, each takes a raisin from the tumbler, until it has none (seen in the
     page). The second input takes one. With a single step after each erasing, all three stay.
2. **In a pause, the lens still finds a raisin that was erased.** This one is slight.
   - Input: in Still life, pause at 2 s. Drop a raisin at (65.5, 45.5), erase it, and put the lens there.
   - Right: "This water has gas to spare, but a bubble has nowhere to start." There's no scratch, raisin
     or bubble there, and README.md says that only the water and gas wait for the next step.
   - Seen: "This water has gas to spare, and a place for a bubble to grow.", until the next step (seen in
     the sentence that the panel is given).

### For the owner to decide

- **A cap that's fitted by mistake shuts every bottle, and Undo leaves them shut.** In Still life, click
  Cap at (38, 27), and Undo. The flute's cap goes, but the bottle's, which was off, is now tight, and it's
  at 4.1 bar after 20 s. The ticket says that the sliders stay, but here the slip itself moved one.
- **Undo doesn't return the water that stray glass squeezed out.** Cap the cup at (70, 57), pour it full,
  scribble over its lower 20 rows, and Undo. Of 270 cells of water, 126 are gone from a sealed cup, and
  none was seen to spill. README.md allows it. A scribble over 8 rows loses none.
- **A scene's button or a reload throws a drawing away without asking,** and Undo can't bring it back.
  The ticket and README.md both say so, but it's now the one slip that can't be mended.
- **Pouring on the table under a bottle fills the bottle,** even a sealed one. In Still life with the cap
  tight, a second of Pour at (69, 90) adds 109 cells of water through its floor.

### What was tried, and held

- 210 runs of random play over all five scenes, of 100 to 250 rounds each, with every tool, both sliders,
  Undo, Follow, pauses, and presses off the table. Nothing panicked, the gas always added up, no bubble
  was lost or doubled, and there were never more than 24 raisins and mints.
- Holing, uncapping or dividing a bottle under pressure and taking that back, in a pause and after some
  steps. A hole or an erased cap that's undone in a pause costs no water or pressure.
- The capped cup at 0, 20 and 40 °C, part full and full, with a mint and without. All were stilled. One
  that was capped just after a stream was at most 3% overfull.
- In the page: Ctrl+Z after the focused button has gone, lifting the pointer over a panel, a window of 320
  by 568, and close-ups of the bottle's shoulder, the flute, a bell and the siphon's pipe. None had a gap.
- Erasing across a scribble of 4,974 strokes, whose cost grows about in step with the scribble.
- Four slips, made in a copy, to see what the claims permit. A lift that records no action, a press that
  forgets all earlier ones, a drag that forgets where it began, and a step that never works out a
  vessel's pressure all pass `stet prove` on player.stet and world.stet. The code has none of these
  faults, but README.md read as if the proofs ruled them out.

The pictures were from Chromium's software GPU. No real GPU or phone was tried.
