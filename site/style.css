@import "stet/look";
@palette { color: #f2a444 }

:root {
  --cream: #fff1dc;
  --faint: #e0c3ad;
  --amber: #ffbd5e;
  --glass: rgb(34 16 26 / 0.78);
  --font-size: 14px;
  --font-heading: "Iowan Old Style", "Palatino Linotype", Georgia, serif;
}

html, body { margin: 0; height: 100%; overflow: hidden; background: #24121c; }
main { color: var(--cream); }

canvas { position: fixed; inset: 0; width: 100%; height: 100%; touch-action: none; cursor: crosshair; }
canvas:focus-visible { outline: 3px solid var(--amber); outline-offset: -3px; }

/* Words that lie over the picture let the pointer through to the road. */
.title { position: fixed; top: 1rem; left: 1.4rem; pointer-events: none; }
.title h1 { margin: 0; font-size: 1.9rem; line-height: 1.1; text-shadow: 0 1px 12px rgb(40 10 40 / 0.6); }

.no-gpu { position: fixed; inset: 40% 1rem auto; padding: 0.6rem; border-radius: 14px; background: var(--glass); text-align: center; font-size: 1.2rem; }

.dock {
  position: fixed;
  inset: auto 0.5rem 0.7rem;
  display: grid;
  justify-items: center;
  gap: 0.4rem;
  pointer-events: none;
}

.hint, .key-hint { margin: 0; padding: 0.1rem 0.8rem; border-radius: 1rem; background: rgb(34 16 26 / 0.55); text-align: center; }
main:not(:has(canvas:focus-visible)) .key-hint { display: none; }

.panel {
  display: flex;
  flex-wrap: wrap;
  justify-content: center;
  gap: 0.4rem 1rem;
  padding: 0.5rem 1rem 0.7rem;
  border: 1px solid rgb(255 200 150 / 0.16);
  border-radius: 14px;
  background: var(--glass);
  pointer-events: auto;
}

.panel fieldset { display: block; min-width: 0; margin: 0; padding: 0; border: 0; }
.panel legend { margin: 0 0 0.2rem; padding: 0; font-size: 0.8rem; font-weight: 400; color: var(--faint); }
.panel .segmented { background: rgb(255 220 190 / 0.09); }
.panel button { color: var(--cream); }
.panel button[aria-pressed="true"] { background: var(--amber); color: #2a1408; }
.terse { align-items: center; }
.terse span { display: none; }
.terse output { min-width: 1.3em; color: var(--cream); text-align: center; font-variant-numeric: tabular-nums; }
.panel .terse button { padding-inline: 0.5rem; }
.speed input { display: block; width: 8rem; height: 2.2rem; margin: 0; accent-color: var(--amber); }

.figures {
  position: fixed;
  top: 0.8rem;
  right: 0.8rem;
  display: flex;
  gap: 1.4rem;
  padding: 0.45rem 0.9rem;
  border-radius: 12px;
  background: rgb(34 16 36 / 0.55);
  font-size: 0.8rem;
  pointer-events: none;
}

.figures dl { display: block; margin: 0; }
.figures div { display: flex; justify-content: space-between; gap: 0.6rem; }
.figures dt { margin: 0; color: #f0d8c6; font-size: inherit; font-weight: 400; }
.figures dd { min-width: 3.4em; margin: 0; text-align: right; font-weight: 600; font-variant-numeric: tabular-nums; }

@media (max-width: 700px), (max-height: 520px) {
  :root { --font-size: 12px; --spacing: 3.5px; }
  .title { top: 0.6rem; left: 0.8rem; }
  .title h1 { font-size: 1.25rem; }
  .dock { bottom: 0.4rem; font-size: 0.75rem; }
  .panel { gap: 0.2rem 0.7rem; padding: 0.3rem 0.5rem 0.45rem; }
  .panel legend { margin: 0; font-size: 0.7rem; }
  .speed input { width: 6.5rem; }
  .figures { top: 0.4rem; right: 0.4rem; gap: 0.9rem; padding: 0.25rem 0.6rem; font-size: 0.7rem; }
}

@media (max-width: 560px) {
  .figures { top: 2.4rem; left: 0.4rem; justify-content: space-between; }
}
