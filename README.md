# Fizz Under Pressure

Why do bubbles rise in strings from one spot in a glass? This is a table of glassware and sparkling
water on which to find out. It runs in a browser that has WebGPU.

- **Draw** a bottle, **scratch** it and **pour** it full. Each scratch swells one bubble after
  another, and they grow as they climb.
- Fit a **cap** and tighten it, and the pressure stills them in about half a minute. Loosen it for a
  hiss, click it for a pop, or **erase** a hole in the bottle's side.
- **Chill** the drink, warm it or **stir** it. Drop in a **raisin** to ride up and down, or a
  **mint** for a geyser.
- Or start from a soda siphon, a tank of diving bells or a cascade. Keys 1 to 9 choose the tools.

Gas has the same colors in the picture as on the meter: turquoise while it's dissolved, white in
bubbles, amber when it's trapped and violet as it escapes.

    stet run      # builds the page and serves it
    stet test     # runs the tests, some of them in Chromium
    stet prove    # proves the claims

## The rules

All the gas and water is kept in whole numbers, in a `Ledger` that only its own methods can change.
These are **proved**, whatever the rest of the program asks of it:

- Dissolved gas, bubbles, trapped gas and escaped gas add up exactly to the charge. The charge is the
  gas that came in with the water, and only pouring more water changes it.
- A bubble gains gas only from a cell whose water holds more than the ledger's pressure and
  temperature allow, and takes no more than that excess. Raising the pressure or lowering the
  temperature never lets water hold less.
- Gas diffuses only from stronger water to weaker, and none comes back once it has escaped.
- All the water that was poured is still in the world, or is counted as spilled.
- The four figures that are worked out for the meter add up to its total, and each is within a
  milliliter of the ledger's.

Two limits are **proved** of the formula for the pressure in a closed bottle:

- It never falls while the bottle's water, room, total gas and temperature stay the same, and gas is
  only leaving the water.
- At 20 °C it never rises past 5 bar, so long as the bottle has no more gas than its water had when
  fresh, plus what its room holds at 5 bar.

These are **only tested**:

- That a closed bottle's contents are added up rightly for that formula, and that the bubbles, the
  meter and the dial all get its answer.
- That in a tight bottle that's left alone, however full, the pressure rises, stays within 0.3 bar of
  its highest and under 5 bar, and stills the drink.
- That a bubble is fed from the cell that it's in, and that the ledger's bubbles and drops are the
  ones that move about.
- That the ledger is given the right pressures, and the values in Henry's law and the gas law.
- That glass and a tight cap let nothing through, and all the motion of water, bubbles and raisins.
- That the picture and the text show the world. The page's tests read pixels from a software GPU, and
  it hasn't been tried on a real one.
- That nothing panics.

## Where it simplifies

- To grow is to gain gas. A bubble's drawn size also follows the pressure, so it swells when a cap
  comes off. Bubbles never merge.
- A closed vessel has one pressure, from all the gas that's out of its water, bubbles included. It
  doesn't rise past the point where the water would stop giving off gas. Any other body of water has
  the average pressure on its surface. Nothing is below one atmosphere.
- A real bottle takes hours to settle. Here, in a vessel that's closed tight, all the water trades gas
  with the space above it. In the open, or under a loose cap, only the surface does.
- A mint, or water that's still falling, starts bubbles under a cap too, until the pressure is up.
- Plain air adds to a pocket's pressure, but isn't part of the charge.
- Water that reaches the table runs off it, and its gas counts as escaped.
- There's one temperature, and all the caps turn together. "The drink" on the meter is the one under
  the most pressure, or else the largest.
- There are at most 4,000 bubbles, 3,000 drops, and 24 raisins and mints.

## The code

It's all in site/src. Start with world.stet, which gives the order of each step.

| Part | Files |
|-|-|
| The rules | laws, ledger, contents |
| Glass | glass, glassware, caps, scratches, roundness |
| Water | survey, currents, solver, water, spray |
| Gas | chambers, regions, air, pits, bubbles, froth, mist, morsels |
| The page | app, stage, controls, tools, scenes, meters, readings |
| The picture | draw/, from painter |

The page uses Stet's look, icons, tooltips and shortcuts. It leaves extra/data_table, since the meters
are a few labeled figures with nothing to sort, search or select.
