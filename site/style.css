@import "stet/look";
@palette { color: #2cc4d0; gray: cool }

:root {
  color-scheme: dark;
  font-size: clamp(11px, min(1.15vw, 2.3vh), 19px);
  /* The width of a cell of the world, as camera_for in room.stet makes it. */
  --cell: min(1vh, 100vw / 152);
  --font-size: 0.875rem;
  --font-heading: "Iowan Old Style", Palatino, Georgia, serif;
}

html, body { height: 100%; overflow: hidden; background: #03050d; }
main > canvas { position: fixed; inset: 0; width: 100%; height: 100%; touch-action: none; cursor: crosshair; }

.panel { border: 1px solid #ffffff1c; border-radius: 14px; background: #070d1ab8; }
.no-gpu { position: fixed; top: 50%; left: 50%; translate: -50% -50%; padding: 1rem 1.5rem; }

/* The ring shows that the canvas has the keyboard's focus. */
canvas:focus-visible { outline: none; }
.cursor { position: fixed; z-index: 2; width: 1.5rem; height: 1.5rem; translate: -50% -50%; border: 2px solid #fff; border-radius: 50%; box-shadow: 0 0 0 2px #03050d, inset 0 0 0 2px #03050d; pointer-events: none; }
.cursor-help { position: fixed; top: 0.25rem; left: 50%; z-index: 2; translate: -50% 0; margin: 0; padding: 0.15rem 0.7rem; color: #f0e2d4; background: #070d1a; white-space: nowrap; pointer-events: none; }

.masthead { position: fixed; top: 1.25rem; left: 1.5rem; width: 15rem; pointer-events: none; }
.masthead h1 { font-size: 1.55rem; font-weight: 400; font-style: italic; white-space: nowrap; }

.toolbar { position: fixed; inset: auto 0.5rem 0.75rem; display: grid; justify-items: center; gap: 0.4rem; pointer-events: none; }
.hint { margin: 0; padding: 0.15rem 0.7rem; color: #f0e2d4; background: #070d1a; text-align: center; }
.tools { display: flex; flex-wrap: wrap; justify-content: center; padding: 4px; pointer-events: auto; }
.tools button { flex-direction: column; gap: 2px; width: 4rem; height: 3.25rem; padding: 0; border-radius: 10px; font-size: 0.75rem; }
.tools button[aria-pressed="true"] { color: #04202a; background: #8fe6ea; }
.tools .undo { margin-left: 4px; border-left: 1px solid #ffffff26; border-radius: 0 10px 10px 0; }
.tools svg { width: 20px; height: 20px; }

.gas-dissolved { background: #27bccb; }
.gas-bubbles { background: #ffffff; }
.gas-trapped { background: #f5a93e; }
.gas-escaped { background: #9b7fe0; }
.limit { background: #ff6b6b; }

.meter { display: grid; align-content: start; gap: 0.55rem; margin-top: 0.75rem; padding: 0.8rem 0.9rem; }
.panel h2 { font: 600 0.72rem var(--font-sans); letter-spacing: 0.09em; text-transform: uppercase; color: #93a7ba; }
.meter dl { display: grid; grid-template-columns: 1fr; gap: 0.1rem; font-variant-numeric: tabular-nums; }
.meter dl > div { display: flex; justify-content: space-between; white-space: nowrap; }
.meter dt { color: #c3d0dc; font: inherit; }
.meter dd { margin: 0; }
.total { margin-top: 0.2rem; padding-top: 0.3rem; border-top: 1px solid #ffffff26; }
.dot { display: inline-block; width: 0.55em; height: 0.55em; margin-right: 0.5em; border-radius: 50%; }
.bar { position: relative; display: flex; height: 0.55rem; background: #ffffff14; }
.bar .limit { position: absolute; inset-block: -3px; width: 2px; }
.verdict { min-height: 2lh; font-family: var(--font-heading); font-style: italic; color: #f0e2d4; }

.whose { margin: -0.4rem 0 -0.2rem; color: #ffe28a; }
.ring { position: fixed; z-index: 2; aspect-ratio: 1; border: 2px solid #ffe28a; border-radius: 50%; box-shadow: 0 0 0 1px #03050d, inset 0 0 0 1px #03050d; pointer-events: none; }
.lens.panel { position: fixed; z-index: 1; gap: 0.35rem; width: max(33 * var(--cell) + 1.4rem, 16rem); margin: 0; padding: 0.5rem 0.6rem; background: #070d1a; }
.lens.unplaced { opacity: 0; pointer-events: none; }
.lens p, .lens dl { margin: 0; }
.lens-buttons { display: flex; justify-content: space-between; }
.lens-buttons [aria-pressed="true"] { color: #04202a; background: #ffe28a; }
.story:empty { position: absolute; }
.chart { display: grid; gap: 0.15rem; margin: 0; font-variant-numeric: tabular-nums; }
.chart figcaption, .chart small { display: flex; justify-content: space-between; margin: 0; white-space: nowrap; }
.chart figcaption { color: inherit; font: inherit; }
.chart svg { width: 100%; height: 3rem; overflow: visible; background: #ffffff14; }
.chart svg * { fill: none; stroke: #ffffff; stroke-width: 2px; stroke-linejoin: round; vector-effect: non-scaling-stroke; }
.chart .freed { color: #ffe28a; stroke: #ffe28a; stroke-dasharray: 3 2; }

/* The ring is 8 cells across, so this is a little over four times as large. */
.lens canvas { justify-self: center; width: calc(33 * var(--cell)); height: calc(33 * var(--cell)); border-radius: 50%; outline: 2px solid #ffe28a; }

.settings { position: fixed; top: 1.25rem; right: 1.5rem; display: grid; gap: 0.75rem; width: 13.5rem; }
.paces { display: flex; justify-content: space-between; padding: 0.25rem; }
.paces button { flex: auto; padding-inline: 0; }
.sliders { display: grid; gap: 0.6rem; padding: 0.8rem 0.9rem; }
.sliders span { display: flex; justify-content: space-between; }
.sliders output { color: #8fe6ea; font-variant-numeric: tabular-nums; }
.sliders input { width: 100%; }

.scenes { display: grid; gap: 2px; padding: 0.8rem 0.5rem; }
.scenes h2, .scenes p { padding: 0.2rem 0.4rem; }
.scenes button { justify-content: start; }
:is(.paces, .scenes) button[aria-pressed="true"] { color: #8fe6ea; background: #8fe6ea1c; }

/* A short window has no room below the table, so the tools shrink to their icons. */
@media (orientation: landscape) and (max-height: 480px) {
  .toolbar { bottom: 2px; gap: 0; }
  .settings { top: 0.5rem; gap: 0.3rem; }
  .tools button { height: 2.4rem; min-height: 0; gap: 0; font-size: 0; }

  /* The lens's panel is no taller than its close-up, so that it fits above or below its ring. */
  .lens.panel { grid-template: auto auto 1fr / auto 1fr 1fr; gap: 0 0.6rem; width: min(33 * var(--cell) + 28rem, 100vw - 16rem); padding-block: 0.3rem; line-height: 1.25; }
  .lens canvas { grid-area: 1 / 1 / 4; }
  .lens .figures { grid-area: 1 / 2 / 3; gap: 0; }
  .lens .verdict { grid-area: 3 / 2; }
  .lens-buttons { grid-area: 1 / 3; }
  .lens .chart { grid-area: 2 / 3; gap: 0; }
  .lens .chart svg { height: 1.6rem; }
  .lens .story { grid-area: 3 / 3; }
}

@media (orientation: portrait) {
  :root { font-size: clamp(11px, 1.55vh, 15px); --cell: min(1vw, 100vh / 160); }
  .masthead { inset: 0.5rem 0.5rem auto; display: grid; grid-template-columns: 1fr 1fr; gap: 0.3rem 0.5rem; width: auto; }
  .masthead h1 { grid-column: 1 / -1; text-align: center; }
  .meter { margin: 0; padding: 0.6rem 0.7rem; }
  .panel h2 { display: none; }
  .settings { inset: auto 0.5rem 8.4rem; gap: 0.3rem; width: auto; }
  .sliders { grid-template-columns: 1fr 1fr; gap: 1rem; padding-block: 0.4rem 0.2rem; }
  .sliders label { gap: 0; }
  .scenes { display: flex; flex-wrap: wrap; justify-content: space-around; gap: 0; padding: 0.25rem; }
  .scenes button { padding-inline: 0.4rem; }
  .scenes .verdict { flex-basis: 100%; min-height: 0; text-align: center; }
  .tools { flex-wrap: nowrap; width: 100%; }
  .tools button { flex: auto; width: auto; min-width: 0; }

  /* The title makes way for the lens, so that its panel is clear of the drinks. */
  main:has(.lens) h1 { position: absolute; opacity: 0; }
  main:has(.lens) .meter dl { margin: 0; }
  main:has(.lens) .cursor-help { top: auto; bottom: 5rem; }
  .whose { margin: -0.3rem 0 -0.4rem; }

  .lens.panel { grid-template: auto auto 1fr auto / auto 1fr; gap: 0 0.6rem; width: calc(100% - 1rem); padding-block: 0.35rem; line-height: 1.25; }
  .lens canvas { grid-area: 1 / 1 / 4; margin: 2px; }
  .lens-buttons { grid-area: 4 / 1; }
  .lens .figures { grid-area: 1 / 2; gap: 0; }
  .lens .verdict { grid-area: 2 / 2; }
  .lens .chart { grid-area: 3 / 2; gap: 0; }
  .lens .chart svg { height: 2rem; }
  .lens .story { grid-area: 4 / 2; align-self: center; }
}

/* Another row of buttons would cover the bottoms of the glasses. */
@media (orientation: portrait) and (max-height: 740px) {
  .settings { grid-template-columns: auto 1fr; }
  .paces { display: grid; grid-template-columns: auto auto; padding: 0 0.2rem; }
  .paces button { padding-inline: 0.4rem; }
  .scenes { grid-column: 1 / -1; }
}
