# Fizz Under Pressure

Why do bubbles rise in strings from one spot in a glass? This is a table of glassware and sparkling
water on which to find out. It runs in a browser that has WebGPU.

- **Draw** a bottle, **scratch** it and **pour** it full. Each scratch swells one bubble after
  another, and they grow as they climb.
- Fit a **cap** and tighten it, and the pressure stills them in about half a minute. Loosen it for a
  hiss, click it for a pop, or **erase** a hole in the bottle's side.
- **Chill** the drink, warm it or **stir** it. Drop in a **raisin** to ride up and down, or a
  **mint** for a geyser.
- Put the **lens** on a scratch to see why it fizzes, and **follow** one bubble until it bursts. Time
  can be **slow**, or **paused** and stepped.
- **Undo** a slip of the hand, with the button, Ctrl+Z or Cmd+Z.
- Or start from a soda siphon, a tank of diving bells or a cascade.
- A reload or a scene's button starts afresh, without asking.
- Keys 1 to 9 and 0 choose the tools. To use one with no mouse, Tab to the table, aim with the arrow
  keys, and press or hold Space.

Gas has the same colors in the picture as on the meter: turquoise while it's dissolved, white in
bubbles, amber when it's trapped and violet as it escapes.

    stet run      # builds the page and serves it
    stet test     # runs the tests, some of them in Chromium
    stet prove    # proves the claims

## Undo

- Undo takes back the last action, and then the one before, through the last 20. There's no redo, so
  holding the keys down takes back only one.
- An action is one press, from down to lift, that made or removed glass, a cap, a scratch, a raisin or a
  mint. A second finger ends the first one's press. Pouring, stirring, the lens, popping a cap or putting
  it back, and a press that changed nothing are passed over. So is fitting a cap just where one was.
- What the action made goes, and what it removed returns. The glass, its holes and shading, and the
  places of the caps and scratches are exactly as they were before it. A scratch returns as the same
  scratch, and starts a new bubble.
- A raisin or mint that was dropped goes from wherever it is, and if it has gone already, the action is
  just used up. One that was erased, or that made way for a 25th, returns at the place and size that it
  had then. Whatever goes leaves its bubbles in the drink.
- Time isn't turned back, and the sliders and the lens stay where they are. So spilled water stays
  spilled, and a cap returns at the present tightness. Undo works at any pace, and shows at once in a
  pause.
- It's disabled while any tool is held down, while the GPU is lost, and when there's nothing to take
  back. A scene's button forgets all actions, and the scene itself can't be undone. Tab reaches the
  button even then.

## Looking closely

- Time runs at Full speed or Slow, which is a tenth, or is Paused. Step then goes on by a sixtieth of a
  second. Glass, scratches, caps, raisins and mints appear at once, and the water and gas answer at the
  next step. Pour and Stir act only as time passes.
- The tools find a cap where it comes to rest. It glides there only at Full speed.
- A click within 2 cells of a scratch centers the lens on the nearest. A drag of more than 2 cells puts
  it just where it ends. It stays until it's closed, or a scene is chosen, which also brings back Full
  speed.
- The close-up shows what's in the ring, which is 8 cells across, at least four times as large. Its
  panel covers part of the table, where it takes no tool's click, and moves out of the ring's way. In a
  small window that may put it over the meters.
- Darker water holds less gas, and the differences in view are magnified. Turquoise marks show the gas
  that diffused between cells in the last step, and white ones the gas that entered or left a bubble.
  The largest of each kind stands for the most in view. Gas that a current carries, that crosses a
  surface or that a tight cap hushes isn't marked.
- In the close-up, water and gas reach right up to the glass. Where a wall covers only part of its cell,
  the rest looks like an open cell beside it, on the same side of the glass.
- The lens reads the cell at its center. If that has a scratch, it counts the bubbles let go in the last
  5 seconds of the world's time, or since it came. "The drink" reads the drink that the lens is in.
  Where a wall was taken away in a pause, there's nothing to read until the next step.
- Follow takes the bubble that the scratch is swelling, or waits for its next. Away from a scratch it
  takes the nearest in the close-up. The lens stays where that bursts or dissolves, and keeps its chart
  until it's moved or closed, or follows another. Follow does nothing while its bubble lasts.
- Looking changes nothing. The same actions at the same steps give the same world at any pace, with
  the lens or without it.

## The rules

All the gas and water is counted in whole numbers, in one set of books called the ledger. These are
**proved** of it, whatever the rest of the program does:

- Dissolved gas, bubbles, trapped gas and escaped gas add up exactly to the charge. The charge is the
  gas that came in with the water. Pouring adds to it, and nothing else changes it.
- A bubble gains gas only from the cell that it's in, and only if that cell's water holds more than
  its pressure and temperature allow. It takes no more than that excess. Raising the pressure or
  lowering the temperature never lets water hold less.
- A bubble's radius grows only in such water too, even when the pressure falls.
- Gas diffuses only from water that's richer in it to water that's poorer. None comes back once it has
  escaped.
- All the water that was poured is still in the world, or is counted as spilled.
- No cell or drop is ever packed with more than two cells of water.
- The four figures that are worked out for the meter add up to its total, and each is within a
  milliliter of the ledger's.

These are **proved** of closed vessels. They go by which cells are solid, and hold while the walls stand
still. That a drawn line leaves no chink is only tested. So is what happens just as a wall changes, by
drawing, erasing or Undo, or as a cap goes on or comes off.

- Every space that the walls and caps shut off is found, and is kept apart from the others.
- No water or gas passes between a cell inside one and a cell outside it, except while the caps are
  loose, and then only between cells that are against a cap, and that glass alone doesn't keep apart.
  The gas above its water is never counted as escaped. This leaves out plain air, whatever enters or
  leaves a bubble or a drop, and water that runs off the table, which are only tested.
- A drop, a bubble, a raisin or a mint that's moving freely never gets into or out of one, at any
  speed. Water on the other side of its wall never wets a raisin or a mint. Where each starts, and a
  bubble that a raisin carries, are only tested.
- Whenever its pressure is worked out, its water, room and gas are added up rightly, and the formula is
  applied to those. All its cells share that one pressure. That this is done afresh at every step, with
  no bubble or drop left out, is only tested. Its plain air is only proved to be no more than its room
  could hold.
- No more is poured into one than it has room for.

Two limits are **proved** of the formula for that pressure, for amounts that don't overflow. A pressure
that never changed would meet both, so it's only tested that pressure builds at all.

- It never falls while the bottle's water, room, total gas and temperature stay the same, and gas is
  only leaving the water.
- At 20 °C it never rises past 5 bar, so long as the bottle has no more gas than its water had when
  fresh, plus what its room holds at 5 bar.

These are **proved** of looking:

- Putting, dragging or closing the lens, pressing Follow, and waiting in a pause leave the world exactly
  as it was. That time runs the same at any pace, with the lens or without it, is only tested.
- Each new bubble gets a number that none has had before, and keeps it. As time passes, the lens never
  changes which number it follows, or its record of a bubble that has burst or dissolved. That the ring,
  the chart and the story really are that bubble's is only tested.
- The gas that's reported to enter or leave a bubble, or to diffuse, is just what the ledger moved.
  Drawing that as marks is only tested.

Undo is to put the glass, caps and scratches back as they were before each of the last 20 actions. These
parts of that are **proved**:

- As a press comes down, it takes an exact record of the walls, holes, caps and scratches.
- When a record is added to the history, the 19 before it are kept.
- With no tool held down, Undo puts back exactly what the latest record has, and uses up just that one.
- Undo leaves the ledger, the time, the temperature, the caps' tightness and the lens's place as they
  were. While a tool is held down, it leaves all the world as it was.

It's only tested that the history has the right records: that each action adds the one that it began
with, that other presses add none, and that none is lost early. So are the shading after an Undo, and all
that Undo does to raisins, mints and bubbles.

It's **proved** that erasing raisins and mints leaves just that many fewer at once, and that none makes way
for another while there are under 24. That the right ones go is only tested.

The rest is **only tested**. vessels.tests has a plain model of the closed vessels, and the bottles
that are left alone and the rough play are held to it at every step:

- A sealed vessel's water, room and total gas stay exactly the same, bubbles and drops included, and
  what new glass pushes aside stays in its vessel. One that glass alone closes is sealed, however the
  caps are turned.
- Its pressure is within 2 millibars of the model's. The model takes the plain air as it finds it. How
  much a cap seals in is tested on a quiet jar, and is rougher if the drink is foaming or falling.

Other tests check:

- That the bubbles, the meter and the dial all have that pressure.
- That in a tight bottle that's left alone, however full, the pressure rises, stays within 0.3 bar of
  its highest and under 5 bar, and stills the drink.
- That the ledger's bubbles and drops are the ones that move about.
- That an open drink is at 1 bar whatever bells are under it, and that the siphon builds pressure.
- That water that's left alone in smooth, open glass is at rest within a minute, and starts no more
  bubbles, at any level and under any slope. At rest is under a cell a second. Under a bell or a wavy
  shoulder, which catches gas, that speed is only checked in a few vessels.
- The values in Henry's law and the gas law.
- That loosening a cap lowers the pressure, however it was fitted, however its neck leans and whichever
  way up its bottle is.
- That gas does diffuse and cross a surface, and all the motion of water, bubbles and raisins.
- That lines which only just touch, end to end or end to side and at any slant, close a vessel and give it
  its back, and that a plain gap or a hole at the join leaks.
- That holes of up to 8 cells change neither a vessel's shading nor where it can be scratched, and
  that the air around it gets no back.
- That Erase leaves no scratch on nothing, and takes no other that it didn't touch.
- That rough play ends exactly the same at any pace, with the lens or without it.
- That each Undo in rough play does what a plain model says, and that the vessels stay sound through it.
- That rough play with no Undo ends with the figures that were last recorded.
- That the close-up has no gap beside a wall at any slant or in a funnel, and shows nothing from the
  wall's other side.
- The lens's figures, sentences and count, and that its panel is clear of the ring and the controls,
  in nine windows from 568 by 320 up.
- That the tools find a cap where it's drawn at rest, and do the same by keyboard as by mouse.
- That the picture and the text show the world. The page's tests read pixels from a software GPU, and
  it hasn't been tried on a real one.
- That nothing panics. Indexes and sums that aren't proved safe are checked as the page runs, and a
  proof says nothing of a step that panics.

## Where it simplifies

- Lines whose glass touches in the picture, to within a tenth of a cell, are one wall. That goes for the
  two sides of a nick where the eraser only grazed a line. A gap that's narrower than a cell may hold too.
- A vessel has a back, which is shaded and can be scratched, wherever it would hold water if its holes
  were filled. So does any nook that would hold water, such as the one beside the siphon's pipe.
- A scratch goes with the press of Erase that leaves it with no wall within 2 cells and no back, as part of
  the same action. Popping a cap takes none, even from a bottle that stands on it and so loses its back.
- A hole is a gap that the eraser made, of up to 12 cells across or down, with glass at both ends.
  Any other gap isn't filled, so the back stops where water would run out. That goes for a larger one,
  a chipped rim, one that the pen left, and a whole line that's rubbed out from between two unbroken
  walls.
- A bubble's size follows its gas and the pressure, so it swells when a cap comes off, but only in
  water that has gas to spare. Bubbles never merge.
- A closed vessel has one pressure, from all the gas that's out of its water, bubbles included. It
  doesn't rise past the point where the water would stop giving off gas. Nothing is below one
  atmosphere.
- Any other drink has the average pressure on its surface, leaving out the bells unless that leaves
  nothing. A bell is a pocket of gas that has more of the same drink over all of it. So an open tank is
  at 1 bar, and a siphon, or a jar that's half shut, is between the open air and its trapped gas.
- A real bottle takes hours to settle. Here, in a vessel that's closed tight, all the water trades gas
  with the space above it. In the open, or under a loose cap, only the surface does.
- Gas doesn't cling to glass. In the open, it slides out from under any that's level or slopes up to a gap.
- A hollow that does catch gas, such as a bell, takes it from the water's surface only until it's full to
  the brim. So it takes bubbles to make one burp. Until then its level creeps down, and a deep one may
  push water over the vessel's rim. About one hollow in a few hundred takes over a minute to settle, and
  may start a few bubbles meanwhile.
- A mint, or water that's still falling, starts bubbles under a cap too, until the pressure is up.
- Plain air adds to a pocket's pressure, but isn't part of the charge. A loose cap lets it out after
  the drink's own gas. Bubbles can't pass a cap, so foam keeps some pressure under even the loosest.
- A cap fits no opening over 34 cells wide, and fitting one tightens them all. One that's fitted against
  another takes its place.
- Pour on the table pours just above it, even into a sealed bottle.
- The table holds no water. What reaches it runs off, even under a dome, and its gas counts as escaped.
- Pouring inside a closed vessel stops when it's full. Under water, the stream waits while the drink
  holds 30 cells more than its size, as it may behind a narrow neck.
- A bottle that's capped under a stream may be up to 5% overfull, and may seal in up to a third too
  much plain air.
- Glass that's drawn in a full, closed vessel packs its water, up to twice as tight. Any more is
  counted as spilled, and if no space is left at all, its gas escapes too.
- There's one temperature, and all the caps turn together. Unless the lens is in one, "The drink" on
  the meter is the one under the most pressure, or else the largest.
- There are at most 4,000 bubbles, 3,000 drops, and 24 raisins and mints. The oldest of those makes way for
  a 25th. One that's erased is gone at once, even in a pause, and leaves its bubbles in the drink.

## The code

It's all in site/src. Start with world.stet, which gives the order of each step.

| Part | Files |
|-|-|
| The rules | laws, ledger, contents |
| Glass | glass, joins, holes, glassware, caps, scratches, roundness |
| Water | survey, currents, solver, water, spray |
| Gas | chambers, regions, air, pits, bubbles, froth, mist, morsels |
| The page | app, stage, player, controls, tools, actions, scenes, meters, readings |
| The lens | lens, spots, marks, fringes, trails, charts, eyepiece, berths |
| The picture | draw/, from painter |

The page uses Stet's look, icons, tooltips and shortcuts. It leaves extra/data_table, since the meters
are a few labeled figures with nothing to sort, search or select. It leaves extra/zoomable too, which
enlarges a finished picture, since the close-up is drawn afresh and shows what the table doesn't. And it
leaves widgets/floating, whose box travels with its anchor and knows nothing of the other controls.
Undo leaves extra/undo, which swaps in a whole earlier value, since here the drink has to go on as it is.
