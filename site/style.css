@import "stet/look";
@palette { color: #2cc4d0; gray: cool }

:root {
  color-scheme: dark;
  --font-size: 14px;
  --font-heading: "Iowan Old Style", Palatino, Georgia, serif;
}

html, body { height: 100%; overflow: hidden; background: #03050d; }
canvas { position: fixed; inset: 0; width: 100%; height: 100%; touch-action: none; cursor: crosshair; }

.panel { border: 1px solid #ffffff1c; border-radius: 14px; background: #070d1ab8; }
.no-gpu { position: fixed; top: 50%; left: 50%; translate: -50% -50%; padding: 1rem 1.5rem; }

.masthead { position: fixed; top: 1.25rem; left: 1.5rem; width: 15rem; pointer-events: none; }
.masthead h1 { font-size: 1.55rem; font-weight: 400; font-style: italic; white-space: nowrap; }

.toolbar { position: fixed; inset: auto 0.5rem 0.75rem; display: grid; justify-items: center; gap: 0.4rem; pointer-events: none; }
.hint { color: #f0e2d4; text-align: center; text-shadow: 0 1px 4px black; }
.tools { display: flex; flex-wrap: wrap; justify-content: center; padding: 4px; pointer-events: auto; }
.tools button { flex-direction: column; gap: 2px; width: 4rem; height: 3.25rem; padding: 0; border-radius: 10px; font-size: 0.75rem; }
.tools button[aria-pressed="true"] { color: #04202a; background: #8fe6ea; }
.tools svg { width: 20px; height: 20px; }
