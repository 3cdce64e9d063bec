# Reviews

## 2027-01-08, at 90b00fc

Places are in cells. "The cup" is one press of Mirror on the Empty table, from (70, 85) through (77, 85)
to (77, 55).

### Bugs

1. **In a pause, raisins that were erased still count toward the 24, so others vanish.**
   - Input: in Still life, press Paused. Drop a raisin at (30, 15) and erase it, and do that 24 times.
     Or drop 21 along y = 10, rub them all out with one drag, and drop one more.
   - Right: the tumbler keeps its three raisins. README.md has one make way only "for a 25th", and there
     were just four on the table when the last was dropped.
   - Seen: from the 22nd drop on, each takes a raisin from the tumbler, until it has none (seen in the
     page). The second input takes one. With a single step after each erasing, all three stay.
2. **In a pause, the lens still finds a raisin that was erased.** This one is slight.
   - Input: in Still life, pause at 2 s. Drop a raisin at (65.5, 45.5), erase it, and put the lens there.
   - Right: "This water has gas to spare, but a bubble has nowhere to start." There's no scratch, raisin
     or bubble there, and README.md says that only the water and gas wait for the next step.
   - Seen: "This water has gas to spare, and a place for a bubble to grow.", until the next step (seen in
     the sentence that the panel is given).

### For the owner to decide

- **A cap that's fitted by mistake shuts every bottle, and Undo leaves them shut.** In Still life, click
  Cap at (38, 27), and Undo. The flute's cap goes, but the bottle's, which was off, is now tight, and it's
  at 4.1 bar after 20 s. The ticket says that the sliders stay, but here the slip itself moved one.
- **Undo doesn't return the water that stray glass squeezed out.** Cap the cup at (70, 57), pour it full,
  scribble over its lower 20 rows, and Undo. Of 270 cells of water, 126 are gone from a sealed cup, and
  none was seen to spill. README.md allows it. A scribble over 8 rows loses none.
- **A scene's button or a reload throws a drawing away without asking,** and Undo can't bring it back.
  The ticket and README.md both say so, but it's now the one slip that can't be mended.
- **Pouring on the table under a bottle fills the bottle,** even a sealed one. In Still life with the cap
  tight, a second of Pour at (69, 90) adds 109 cells of water through its floor.

### What was tried, and held

- 210 runs of random play over all five scenes, of 100 to 250 rounds each, with every tool, both sliders,
  Undo, Follow, pauses, and presses off the table. Nothing panicked, the gas always added up, no bubble
  was lost or doubled, and there were never more than 24 raisins and mints.
- Holing, uncapping or dividing a bottle under pressure and taking that back, in a pause and after some
  steps. A hole or an erased cap that's undone in a pause costs no water or pressure.
- The capped cup at 0, 20 and 40 °C, part full and full, with a mint and without. All were stilled. One
  that was capped just after a stream was at most 3% overfull.
- In the page: Ctrl+Z after the focused button has gone, lifting the pointer over a panel, a window of 320
  by 568, and close-ups of the bottle's shoulder, the flute, a bell and the siphon's pipe. None had a gap.
- Erasing across a scribble of 4,974 strokes, whose cost grows about in step with the scribble.
- Four slips, made in a copy, to see what the claims permit. A lift that records no action, a press that
  forgets all earlier ones, a drag that forgets where it began, and a step that never works out a
  vessel's pressure all pass `stet prove` on player.stet and world.stet. The code has none of these
  faults, but README.md read as if the proofs ruled them out.

The pictures were from Chromium's software GPU. No real GPU or phone was tried.

## 2027-01-08, at 23bff5d

The code is the same as in the review above, which looked mostly at Undo and at pauses. This one looked at
vessels that a viewer might draw, at long waits, and at touch. Places are in cells, each drawing is on the
Empty table, and the pointer goes from one place to the next in a single move.

### Bugs

1. **A cap in a narrow neck that leans can't be loosened.**
   - Input: in one press of Draw, go through (88, 36), (60, 50), (50, 56), (50, 80), (78, 80), (78, 56),
     (66, 50) and (94, 36). Pour at (64, 65) for 4 s, and scratch at (64, 78). It reads 1.0 bar, so the neck
     is open. Click Cap at (82, 40.5), wait 10 s, and set the Cap slider to 5, its loosest.
   - Right: it hisses, and the pressure falls. README.md says that "loosening a cap lowers the pressure,
     however it was fitted". With an upright neck as wide, it falls from 3.0 to 1.1 bar in 10 s.
   - Seen, in the page: the slider says "loose", but the pressure goes on rising, from 3.0 to 3.5 bar in
     20 s, and Escaped stays at 23 mL. Only taking the cap right off lets anything out. A neck that's 8
     across and leans 3 cells for each row does the same. One that leans 45° can be loosened.
2. **Water that stands at a bottle's sloping shoulder may never settle, and fizzes with no scratch.**
   - Input: in one press of Mirror, go through (70, 85), (90, 85), (90, 60), (74, 55) and (74, 35). Pour at
     (70, 75) for 7 s, and then touch nothing.
   - Right: it comes to rest and makes no more bubbles, since the glass is smooth and nothing stirs it. The
     page is there to show that a bubble needs a place to start. After a pour of 8 s, the same bottle is
     still within a minute, and makes none in the next nine.
   - Seen: after ten minutes it's still churning, at up to 30 cells a second, and has started 390 to 500
     small bubbles in each of them. In the page at 90 s, the surface is lumpy, there are bubbles, and amber
     gas lies under both shoulders of an open bottle. Each pour from 6.6 to 7.2 s was still fizzing after
     90 s. So were 4 of 36 other pours after a minute, under shoulders of three slopes. Still life's bottle
     settled at all ten levels that I tried.

### For the owner to decide

- **Two lines that are seen to touch can leak.** Draw (60, 50) to (60, 69.9), (60, 71.1) to (60, 82), then
  on to (80, 82) and up to (80, 50), in four presses. The first two overlap in the picture, with only a
  pinch between them. Pour at (70, 55) for 4 s, and a jet comes through the join, until 330 of the 519
  cells of water are gone. The back can't be scratched above it either. Ends that are 1.0 apart held.
  README.md allows for a gap that the pen left, but this one doesn't look like a gap.
- **The Cap tool does nothing, and doesn't say why, in an opening that's over 34 cells wide,** such as the
  tank in Diving bells. Neither the hint nor README.md gives a limit.

### What was tried, and held

- Five minutes of each of the four ready-made scenes, left alone. Nothing panicked, no bubble grew out of
  bounds, and the cascade ran steadily.
- Every place where a cap fits in those scenes. None shuts off a space of over 20 cells that the slider
  can't then loosen.
- 48 bottles of random shape, half of them capped, and 18 steep cones, 5 narrow necks and 4 funnels. All
  took water, and no drop stayed stuck. In the bottles, no bubble stayed stuck and no water was lost once
  they had stood for 30 s, and every capped one was stilled. Two of the open ones showed bug 2.
- The bells under a lid, the siphon with its pipe capped, a capped hourglass, and a U with both arms
  capped. All were stilled.
- A sealed box as large as the table, filled with 10,884 cells of water, at 0, 20 and 40 °C. No gas got
  out, and nothing overflowed.
- The bottle in Still life at 0 and 40 °C, and at six turns of a loose cap. The lens's sentence at each
  scratch agreed with its figures. A raisin rode up and down in the flute and the bottle, at 0, 20 and 40 °C.
- In the page: a canceled touch, two fingers, Tab with Space held, and a hidden tab, none of which left
  the stream running. Losing the GPU with the lens open, and windows down to 1 by 1.

The pictures were from Chromium's software GPU. No real GPU or phone was tried.
