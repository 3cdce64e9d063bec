# Fizz Under Pressure

Why do bubbles rise in strings from one spot in a glass? This page is a table of glassware and sparkling
water on which to find out. You can draw a bottle, scratch its inside and pour it full, and each scratch
swells one bubble after another, which grow as they climb. Then cap it, chill it, warm it, stir it or
erase a hole in it. A raisin rides up and down, a mint makes a geyser, and a lens shows why. There's
also a ready-made soda siphon, a tank of diving bells and a cascade.

Run `stet run` in this folder, and open the address that it prints in a browser that has WebGPU. `stet
test` runs the tests, some of them in Chromium, and `stet prove` proves the claims.

## Try it: hush a bottle, and pop it

1. Press **Still life**, and within three seconds drag the **Cap** slider all the way to "tight".
2. Wait 40 seconds. Gas builds up under the cap and the bottle falls quiet, while the open glasses fizz
   on. The meter for "The drink" reads 4.2 bar. The water holds 3.7 liters of gas per liter, and can
   keep 3.7: "The pressure has all but stilled it."
3. Click the red cap to pop it. The pressure drops to 1.0 bar, where the water can keep only 0.9, and the
   bottle fills with bubbles: "It holds more than it can keep, so bubbles grow."

"Total gas" stays at 5,156 mL throughout, since the gas only moves. On the meter and in the picture,
it's turquoise while it's dissolved, white in bubbles, amber when it's trapped and violet as it escapes.

## What's proved, and what's only tested

A few words are needed from here on. The world is a grid of small squares called **cells**, 144 across,
which also measure lengths and amounts. Time passes in **steps** of a sixtieth of a second. A **drink**
is a connected body of water, and a **closed vessel** is a space that glass and caps shut off. The
**charge** is all the gas that came in with the water, and the **ledger** counts it and the water in
whole numbers. **Plain air** is the air that was there before any fizz. It adds to the pressure, but
isn't part of the charge. A vessel's **back** is the glass behind its drink.

**Gas and water.** It's proved that dissolved gas, bubbles, trapped gas and escaped gas add up exactly
to the charge, which only pouring changes, and that escaped gas never returns. The four figures worked
out for the meter add up too, each within a milliliter of the ledger's. All water stays in the world or
is counted as spilled, and no cell or drop holds more than two cells of it. Gas diffuses only from
richer water to poorer.

**Bubbles.** It's proved that a bubble grows, in gas or in radius, only if the water in its own cell
holds more than the pressure and temperature allow, and that it takes no more than that excess. More
pressure or more cold never lets water hold less. Each bubble gets a number of its own, and keeps it.

**Closed vessels.** These proofs go by which cells are solid, and hold while the walls stand still.
Every closed vessel is found, and kept apart from the others. Its trapped gas is never counted as
escaped, and no more is poured in than it has room for. No water or gas passes between a cell inside and
a cell outside, except while the caps are loose. Even then it only crosses one unbroken stretch of cap,
between cells that touch that stretch. A drop, bubble, raisin or mint that moves freely never gets in or
out, and water beyond the wall never wets a raisin or mint. It's only tested that drawn lines leave no
chink, and what happens just as a wall or a cap changes. The proofs also leave to the tests plain air,
water that runs off the table, what enters or leaves a bubble or drop, where each moving thing starts,
and the bubbles that a raisin carries.

**Their pressure.** It's proved that whenever a closed vessel's pressure is worked out, its water, room
and gas are added up rightly, and all its cells get the formula's answer. Plain air is only proved to be
no more than the room could hold. Barring overflow, that answer never falls while gas only leaves the
water and the water, room, total gas and temperature stay the same. At 20 °C it never rises past 5 bar,
given no more gas than fresh water has plus what the room holds at 5 bar. It's only tested that pressure
builds at all, and that it's worked out at every step with no bubble or drop left out.

**The lens.** It's proved that using the lens or waiting in a pause leaves the world as it was. Passing
time never changes which number the lens follows, or its record of a bubble that has gone. The gas
that's reported to diffuse, or to enter or leave a bubble, is just what the ledger moved. That the ring,
chart, story and marks show those things is only tested.

**Undo.** It's proved that a press records the walls, holes, caps and scratches exactly, and that adding
a record keeps the 19 before it. With no tool held, Undo restores just the latest, and uses it up. It
never changes the ledger, time, temperature, tightness or the lens's place, and changes nothing in the
world while a tool is held. It's only tested that the right presses are recorded and none is lost early.
So is what Undo does to shading, raisins, mints and bubbles.

**Raisins and mints.** It's proved that erased ones go at once, even in a pause, and that none makes way
for another while there are under 24. That the right ones go is only tested.

**Everything else is only tested,** including the values in Henry's law and the gas law, all motion, and
the rules below. Random play is held to plain models of Undo and of closed vessels, and to recorded
figures. The vessels' model agrees on pressure to 2 millibars, but takes the plain air as it finds it.
Tests also check that the ledger's bubbles and drops are the ones that move about, and that the picture
and text show the world. They use a software GPU, and no real one has been tried. That nothing panics is
only tested too, and a proof says nothing of a step that does.

## The rules and limits

### Controls and time

Keys 1 to 9 and 0 choose the tools. With no mouse, Tab to the table, aim with the arrow keys, and press
or hold Space, to the same effect. A reload or a scene's button starts afresh, without asking. A scene's
button also closes the lens, forgets all actions and brings back Full speed.

Time runs at Full speed, or Slow, which is a tenth, or is Paused, when Step goes on by one step. Glass,
scratches, caps, raisins and mints appear at once, and the water and gas answer at the next step. Pour
and Stir act only as time passes. The same presses at the same steps give the same world at any pace,
with the lens or without it.

### Glass and scratches

Lines whose glass touches in the picture, to within a tenth of a cell, are one wall, at any slant. So
are the two sides of a nick where the eraser only grazed a line. A gap that's narrower than a cell may
hold too, but a plain gap or a hole leaks, even at a join.

A vessel has a back, which is shaded and can be scratched, wherever it would hold water if its holes
were filled. So does any nook that would, such as the one beside the siphon's pipe. A hole is a gap that
the eraser made, of up to 12 cells across or down, with glass at both ends, so a rub of up to 8 leaves
the back as it was. At any other gap, the back stops where water would run out. That goes for a larger
one, a chipped rim, one that the pen left, and a whole line rubbed out from between two unbroken walls.

Scratches are at least 1.6 cells apart. Erase takes those within 2.7 cells of the pointer and, in the
same press, any that it leaves with no back and no wall within 2 cells. Popping a cap takes none, even
from a bottle that stands on it and so loses its back.

Glass that's drawn in a closed vessel pushes its contents aside within it, and packs the water up to
twice as tight. Any more is counted as spilled, and if no space is left at all, its gas escapes too.

### Caps

A cap fits no opening over 34 cells wide, and one that's fitted against another takes its place. All the
caps turn together, and fitting one tightens them all. The slider says "off" at 0, "loose" below 60,
"nearly tight" below 100 and then "tight". A click pops a cap off or puts it back. The tools find it
where it comes to rest, and it glides there only at Full speed.

A vessel with a tight cap keeps exactly its water, room and total gas, and so does one that glass alone
closes, however the caps are turned. Loosening a cap lowers the pressure with a hiss, however it was
fitted, however its neck leans and whichever way up its bottle is. Plain air leaves after the drink's
own gas. Bubbles can't pass a cap, so foam keeps some pressure under even the loosest.

### Pouring

The table holds no water. What reaches it runs off, even under a dome, and its gas counts as escaped.
Pour on the table pours just above it, even into a sealed bottle. Under water, the stream waits while
the drink holds 30 cells more than its size, as it may behind a narrow neck. A bottle that's capped
under a stream may be up to 5% overfull, and may seal in up to a third too much plain air. How much a
cap seals in is tested on a quiet jar, and is rougher in foam too.

### Pressure

There's one temperature, and nothing is below one atmosphere. A closed vessel's pressure comes from all
the gas that's out of its water, bubbles included. It doesn't rise past the point where the water would
stop giving off gas. Its bubbles, the meter and the dial on its cap all go by that pressure.

A real bottle takes hours to settle. Here, all the water in a tight vessel trades gas with the space
above it, while in the open, or under a loose cap, only the surface does. So a tight bottle that's left
alone is stilled in about half a minute, however full it is. Its pressure stays within 0.3 bar of its
highest, and under 5 bar. Until that's up, a mint or falling water still starts bubbles.

Any other drink has the average pressure on its surface, leaving out the bells unless that leaves
nothing. A bell is a pocket of gas that has more of the same drink over all of it. So an open tank is at
1 bar, and a siphon or a half-shut jar is between the open air and its trapped gas. Unless the lens is
in one, "The drink" on the meter is the one under the most pressure, or else the largest.

### Bubbles, and gas under glass

A bubble's size follows its gas and the pressure, so it can swell when a cap comes off. Bubbles never
merge. There are at most 4,000 bubbles, 3,000 drops, and 24 raisins and mints, of which the oldest makes
way for a 25th. Whatever is erased or undone leaves its bubbles in the drink.

Gas doesn't cling to glass. In the open, it slides out from under any that's level or slopes up to an
outlet. Water that's left alone in smooth, open glass, at any level and under any slope, slows to under
a cell a second within a minute, and starts no more bubbles.

A hollow, such as a bell or a wavy shoulder, does catch gas. It takes it from the surface only until
it's full to the brim, so it takes bubbles to make one burp. Until then its level creeps down, and a
deep one may push water over the vessel's rim. About one hollow in a few hundred takes over a minute to
settle, and may start a few bubbles meanwhile. The water's speed under a hollow is only checked in a few
vessels.

### The lens

A click within 2 cells of a scratch centers the lens on the nearest, and a drag of more than 2 cells
puts it just where it ends. It stays until it's closed. It reads the cell at its center, and "The drink"
reads the drink that it's in. On a scratch, it counts the bubbles let go in the last 5 seconds of the
world's time, or since it came. Where a wall was taken away in a pause, there's nothing to read until
the next step.

The close-up shows what's in the ring, which is 8 cells across, at least four times as large. Its panel
covers part of the table, where it takes no tool's click. It keeps clear of the ring and the controls,
as tested in nine windows from 568 by 320 up, but in a small one it may cover the meters. Water and gas
reach right up to the glass. Where a wall covers only part of its cell, the rest looks like an open cell
on the same side.

Darker water holds less gas, and the differences in view are magnified. Turquoise marks show the gas
that diffused between cells in the last step, and white ones the gas that entered or left a bubble. The
largest of each kind stands for the most in view. Gas that a current carries, that crosses a surface or
that a tight cap hushes isn't marked.

Follow takes the bubble that the scratch is swelling, or waits for its next. Away from a scratch, it
takes the nearest in the close-up. Pressing it again does nothing while that bubble lasts. The lens
stays where it bursts or dissolves, and keeps its chart until it's moved or closed, or follows another.

### Undo

The Undo button, Ctrl+Z or Cmd+Z takes back the last action, through the last 20. There's no redo, so
holding the keys down takes back only one. An action is one press, from down to lift, that made or
removed glass, a cap, a scratch, a raisin or a mint. A second finger ends the first one's press. Undo
passes over pouring, stirring, the lens, popping a cap or putting it back, fitting one just where one
was, and a press that changed nothing. The scene itself can't be undone.

What the action made goes, and what it removed returns, with its shading. A scratch returns as the same
scratch, and starts a new bubble. A raisin or mint that was dropped goes from wherever it is, and if it
has gone already, the action is just used up. One that was erased, or made way for a 25th, returns
without its bubbles, at the place and size that it had then. Spilled water stays spilled, the sliders
stay where they are, and a cap returns at the present tightness.

Undo works at any pace, and shows at once in a pause. It's disabled while a tool is held, while the GPU
is lost, and when there's nothing to take back. Tab reaches the button even then.

## The code

It's all in site/src. Start with world.stet, which gives the order of each step. In the code, a closed
vessel is a chamber, and a step is a tick.

| Part | Files |
|-|-|
| The world and its laws | world, grid, body, laws, ledger |
| Glass | glass, joins, holes, backs, glassware, caps, scratches |
| Closed vessels | chambers, inventories, contents, paths |
| Water | survey, currents, solver, water, spray |
| Gas and pressure | regions, pressures, air, plain_air, overhangs, mist |
| Bubbles | pits, bubbles, froth, morsels |
| Playing | player, tools, actions, scenes, readings |
| The page | app, stage, easel, pointer, keyboard, touches, controls, meters |
| The lens | lens, spots, marks, fringes, trails, charts, eyepiece, berths |
| The picture | draw/, from painter |

The tests of x.stet are in x.tests. Besides those, bottles.tests leaves capped bottles alone, rest.tests
leaves open glass alone, undo.tests tries Undo in the page, and vessels.tests has the model of closed
vessels. Shared helpers are in helpers.tests and page_helpers.tests.

The page uses Stet's look, icons, tooltips and shortcuts. It leaves extra/data_table, since the meters
have nothing to sort, search or select, and extra/zoomable, since the close-up is drawn afresh and shows
what the table doesn't. It leaves widgets/floating, whose box knows nothing of the other controls, and
extra/undo, which swaps in a whole earlier value where the drink has to go on as it is.
