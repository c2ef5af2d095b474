@import "stet/look";
@palette { color: #f2a444 }

:root {
  --cream: #fff1dc;
  --faint: #e0c3ad;
  --amber: #ffbd5e;
  --far: #9fd4ff;
  --near: #ffbd5e;
  --glass: rgb(34 16 26 / 0.78);
  --dusk: linear-gradient(#2b1b42, #3d1c38 55%, #5a2a24);
  --finger: 44px;
  --font-size: 14px;
  --font-heading: "Iowan Old Style", "Palatino Linotype", Georgia, serif;
}

html, body { margin: 0; height: 100%; overflow: hidden; background: #24121c; }

/* A browser takes a stroke that has nothing to scroll for Back, Forward or Reload, which would lose
   the road. Leave `overscroll-behavior` to the root: on a box inside, it made Chromium miss this. */
html { overscroll-behavior: none; touch-action: pinch-zoom; }

/* The camera keeps the road in the clearing. Hints keep their room, so that it doesn't move. */
main {
  position: fixed;
  inset: 0;
  display: grid;
  grid-template:
    "title figures" auto
    "keys figures" auto
    "clearing clearing" minmax(0, 1fr)
    "dock dock" auto / minmax(0, 1fr) auto;
  color: var(--cream);
}

.clearing { grid-area: clearing; }

.picture { position: absolute; inset: 0; width: 100%; height: 100%; touch-action: none; cursor: crosshair; }
.picture:focus-visible { outline: 3px solid var(--amber); outline-offset: -3px; }

/* Words that lie over the picture let the pointer through to the road. */
.title { grid-area: title; position: relative; margin: 1rem 0 0 1.4rem; pointer-events: none; }
.title h1 { margin: 0; font-size: 1.9rem; line-height: 1.1; text-shadow: 0 1px 12px rgb(40 10 40 / 0.6); }

.no-gpu { position: fixed; inset: 40% 1rem auto; padding: 0.6rem; border-radius: 14px; background: var(--glass); text-align: center; font-size: 1.2rem; }

.dock {
  grid-area: dock;
  position: relative;
  margin: 0 0.5rem 0.7rem;
  display: grid;
  justify-items: center;
  gap: 0.4rem;
  pointer-events: none;
}

.hint, .key-hint { margin: 0; padding: 0.1rem 0.8rem; border-radius: 1rem; background: rgb(34 16 26 / 0.55); text-align: center; }
.key-hint { grid-area: keys; place-self: start; position: relative; margin: 0.2rem 0.6rem 0; pointer-events: none; }
main:not(:has(.picture:focus-visible)) .key-hint { visibility: hidden; }

.panel {
  display: flex;
  flex-wrap: wrap;
  justify-content: center;
  gap: 0.4rem 0.7rem;
  padding: 0.5rem 0.8rem 0.7rem;
  border: 1px solid rgb(255 200 150 / 0.16);
  border-radius: 14px;
  background: var(--glass);
  pointer-events: auto;
}

.panel fieldset { display: block; min-width: 0; margin: 0; padding: 0; border: 0; }
.panel legend { margin: 0 0 0.2rem; padding: 0; font-size: 0.8rem; font-weight: 400; color: var(--faint); }
.panel .segmented { gap: 0; padding: 0; background: rgb(255 220 190 / 0.09); }
.panel button { flex: auto; flex-direction: column; gap: 1px; min-width: var(--finger); height: var(--finger); padding: 0 0.45rem; color: var(--cream); font-size: 0.8rem; line-height: 1.1; }
.panel .lane span { width: min-content; white-space: normal; }
.panel button[aria-pressed="true"] { background: var(--amber); color: #2a1408; }
.terse { align-items: center; }
.terse span { display: none; }
.terse output { min-width: 1.3em; padding: 0; color: var(--cream); text-align: center; font-variant-numeric: tabular-nums; }

/* There's room for two speeds, so that showing them doesn't move the road. */
.panel .speed { width: 9rem; white-space: nowrap; }
.speed input { display: block; width: 100%; height: var(--finger); margin: 0; accent-color: var(--amber); }

/* Nor does this button move it, as its words change with the choice of lane. */
.panel .new-road-or-lane { width: 5.5em; }

.panel.cramped { padding: 0.2rem; }
.cramped > fieldset > legend { position: absolute; opacity: 0; pointer-events: none; }
.cramped > button { background: rgb(255 220 190 / 0.09); }
.unfolded { --popover-width: 26rem; border-radius: 14px; background: #24121c; }
.unfolded > [role="dialog"] { padding: 0; }

/* The tap that folds the controls away doesn't use a tool. */
main:has(.unfolded) .picture { pointer-events: none; }

.figures {
  grid-area: figures;
  align-self: start;
  position: relative;
  margin: 0.8rem 0.8rem 0 0;
  display: grid;
  grid-template: "lanes clock" "lanes ledger" 1fr;
  gap: 0 1.4rem;
  padding: 0.45rem 0.9rem;
  border-radius: 12px;
  background: rgb(34 16 36 / 0.55);
  font-size: 0.8rem;
  pointer-events: none;
}

.lane-table, .lane-table :is(table, thead, tr, th, td) { border: 0; background: none; box-shadow: none; color: inherit; font-size: inherit; }
.lane-table :is(th, td) { position: static; height: auto; padding: 0 0 0 0.7rem; text-align: right; white-space: nowrap; font-weight: 600; font-variant-numeric: tabular-nums; }
.lane-table :is(th, td):first-child { padding: 0; color: #f0d8c6; text-align: left; font-weight: 400; }
.lane-table th:nth-child(2) { color: var(--far); }
.lane-table th:nth-child(3) { color: var(--near); }

.figures dl { display: block; margin: 0; }
.figures > .lane-table { grid-area: lanes; }
.figures dl div { display: flex; justify-content: space-between; gap: 0.6rem; }
.figures dt { margin: 0; color: #f0d8c6; font-size: inherit; font-weight: 400; }
.figures dd { min-width: 3.4em; margin: 0; text-align: right; font-weight: 600; font-variant-numeric: tabular-nums; }

/* The record's sheet is laid out by the shape of the room that it's given. */
.record { container-type: size; overflow: hidden auto; font-size: 0.8rem; line-height: 1.25; user-select: none; }
.sheet { display: grid; grid-template: minmax(0, 1fr) auto / minmax(0, 1fr); gap: 0.6em 1.4em; height: 100%; padding: 0.8em 0.9em; }
.sheet p { margin: 0; }
.entry { display: grid; grid-template-columns: 3fr 4fr; align-content: start; gap: 0.4em 1.2em; }
.entry td + td { width: 4.2em; }
.picker { grid-column: 1 / -1; display: flex; flex-wrap: wrap; align-items: center; gap: 0 0.4em; }
.picker p { display: grid; width: 5.6em; color: var(--faint); }
.picker b { color: var(--cream); font-size: 1.5em; line-height: 1.1; font-variant-numeric: tabular-nums; }
.picker button { width: var(--finger); height: var(--finger); padding: 0; border: 0; background: rgb(255 220 190 / 0.12); color: var(--cream); }
.picker input { flex: 1; width: 0; height: var(--finger); margin: 0; accent-color: var(--amber); }

.plots { display: grid; grid-template: repeat(3, minmax(6em, 1fr)) auto / minmax(0, 1fr); gap: 0.5em 1em; }
.plot { display: grid; grid-template: auto minmax(0, 1fr) 1.6em / 1.2em auto minmax(0, 1fr); margin: 0 0.9em 0 0; color: var(--faint); font-variant-numeric: tabular-nums; }
.plot figcaption { grid-column: 1 / -1; display: flex; flex-wrap: wrap; gap: 0 0.8em; margin: 0 0 0.5em; color: inherit; font-size: inherit; }
.plot b { color: var(--lane, var(--cream)); }
.record .far { --lane: var(--far); }
.record .near { --lane: var(--near); }
.down-title { writing-mode: vertical-rl; rotate: 180deg; text-align: center; }
.across-title { grid-column: 1 / 3; align-self: end; }
.down-ticks, .across-ticks, .area { position: relative; }
.down-ticks { width: 3.8em; }
.down-ticks span { position: absolute; right: 0.4em; translate: 0 -50%; }
.chart .down-ticks span:last-child { translate: 0 -85%; }
.across-ticks span { position: absolute; bottom: 0; translate: -50% 0; }
.area { background: rgb(20 8 24 / 0.55); touch-action: none; cursor: crosshair; }
.area > * { position: absolute; pointer-events: none; }
.area :is(svg, canvas) { width: 100%; height: 100%; overflow: visible; }
.area path { fill: none; vector-effect: non-scaling-stroke; }
.rules { stroke: rgb(255 220 190 / 0.18); }
.line { stroke: var(--lane); stroke-width: 2.5; stroke-linecap: round; stroke-linejoin: round; }
.key::before { content: ""; display: inline-block; width: 1em; margin-right: 0.3em; border-top: 2.5px solid var(--lane); vertical-align: middle; }
.guide { grid-column: 1 / -1; color: var(--faint); }
.map .cursor { width: 100%; border-top: 1px solid var(--cream); box-shadow: 0 0 0 1px rgb(20 8 24 / 0.6); }
.chart .cursor { height: 100%; border-left: 1px solid var(--cream); }

/* The far lane's marks hang from the top of the chart, and the near lane's stand on its bottom. */
.mark { display: inline-block; width: 0.8em; height: 0.7em; margin-right: 0.2em; background: var(--lane); }
.mark.far { top: 0; clip-path: polygon(0 0, 100% 0, 50% 100%); }
.mark.near { bottom: 0; clip-path: polygon(0 100%, 100% 100%, 50% 0); }
.area .mark { translate: -50% 0; }

@container (min-aspect-ratio: 4 / 3) {
  .sheet { grid-template: minmax(0, 1fr) / minmax(0, 1fr) 17em; }
  .plots { grid-template: minmax(6em, 2fr) minmax(6em, 3fr) auto / 1fr 1fr; }
  .chart { grid-column: 1 / -1; }
  .entry { grid-template-columns: 1fr; }
  .picker p { display: flex; align-items: baseline; gap: 0.4em; width: 100%; }
}

/* A large window has the record beside the picture, and a smaller one has it in its place. Either
   way the controls keep the window's whole width, so that opening it moves none of them. */
main:has(.record) { background: var(--dusk); }

@media (min-width: 1280px) and (min-height: 720px) {
  main:has(.record) { --record-width: clamp(25rem, 32vw, 44rem); grid-template-columns: minmax(0, 1fr) auto var(--record-width); }
  main:has(.record) .picture { width: calc(100% - var(--record-width)); }
  main:has(.record) .dock { grid-column: 1 / -1; }

  /* The hint stays on the picture, and the record reaches down beside it. */
  main:has(.record) .hint { margin-right: var(--record-width); }
  .record { grid-area: 1 / 3 / dock-start; margin-bottom: -1.5rem; }
}

@media not ((min-width: 1280px) and (min-height: 720px)) {
  main:has(.record) :is(.picture, .title, .figures) { visibility: hidden; }
  main:has(.record) .hint { display: none; }
  .record { grid-area: 1 / 1 / dock-start / -1; }
}

@media (max-width: 700px), (max-height: 520px) {
  :root { --font-size: 12px; --spacing: 3.5px; }
  .title { margin: 0.4rem 0 0 0.8rem; }
  .title h1 { font-size: 1.25rem; }
  .record { font-size: 0.7rem; }
  .key-hint { font-size: 0.7rem; line-height: 1.2; }
  .dock { gap: 0.25rem; margin: 0 0.25rem 0.25rem; font-size: 0.75rem; }
  .panel { gap: 0.2rem 0.7rem; padding: 0.3rem 0.5rem 0.45rem; }
  .panel legend { margin: 0; font-size: 0.7rem; }
  .panel button { padding-inline: 0.3rem; font-size: 0.7rem; }
  .panel .speed { width: 8rem; }
  .figures { margin: 0.4rem 0.4rem 0 0; gap: 0 0.9rem; padding: 0.25rem 0.6rem; font-size: 0.7rem; }
}

@media (max-width: 560px) {
  main { grid-template: "title" auto "figures" auto "keys" auto "clearing" minmax(0, 1fr) "dock" auto / minmax(0, 1fr); }
  .figures { grid-template: "lanes" "ledger"; gap: 0.2rem; margin-left: 0.4rem; }
  .figures .ledger { display: flex; justify-content: space-between; }
  .figures .ledger div { display: block; }
  .figures .clock { grid-area: lanes; place-self: start; }
  .figures dd { text-align: left; }
  .hint { display: grid; align-items: center; min-height: 2lh; box-sizing: content-box; }

  /* The controls fill two columns. The first has to hold the four buttons for time. */
  .dock { justify-items: stretch; }
  .panel { display: grid; grid-template-columns: minmax(calc(4 * var(--finger)), 1fr) minmax(0, 1fr); gap: 0.2rem 0.35rem; padding-inline: 0.25rem; }
  .panel .segmented { display: flex; }
  .panel :is(.speed, .new-road-or-lane) { width: auto; }
  .panel button { padding-inline: 0.15rem; white-space: normal; }
  .panel.cramped { grid-template-columns: 1fr 5rem; }

  /* This is in the top row, so that what it unfolds covers neither. */
  .cramped > .more { grid-area: 1 / 2; }
}
