@import "stet/look";

@palette { color: #277a4a; gray: warm }

:root {
  --font-size: 14px;
  --spacing: 3.5px;
  --radius: 8px;
  --desk: light-dark(#f3f0e8, #151412);
  --flag: #d1275f;
  --true-line: light-dark(#0877c9, #3aa5f2);
  --ink: #22271f;
  --hatch: repeating-linear-gradient(
    135deg,
    light-dark(#e3ded2, #2c2a26) 0 5px,
    light-dark(#d3cdbe, #393630) 5px 6.5px
  );
}

html, body { background: var(--desk) }

/* The frame */

.top-bar {
  display: flex;
  flex-wrap: wrap;
  align-items: center;
  gap: 0.25rem 1rem;
  padding: 0.5rem 1rem;
  background: var(--card);
  border-bottom: 1px solid var(--border);
}

.top-bar h1 { display: flex; align-items: center; gap: 0.4rem; margin: 0; font-size: 1.1rem; color: var(--primary-text) }
.job-title { margin: 0; color: var(--muted-foreground); overflow-wrap: anywhere }
.actions { display: flex; flex-wrap: wrap; align-items: center; gap: 0.25rem; margin-left: auto }

main { display: grid; grid-template-columns: minmax(0, 1fr); gap: 0.75rem; max-width: 110rem; margin-inline: auto; padding: 0.75rem 1rem 2rem }

.halves { display: grid; grid-template-columns: repeat(auto-fit, minmax(min(28rem, 100%), 1fr)); gap: 0.75rem }

.panel {
  display: flex;
  flex-direction: column;
  gap: 0.6rem;
  min-width: 0;
  padding: 0.75rem 0.9rem;
  background: var(--card);
  border: 1px solid var(--border);
  border-radius: 12px;
}

.panel > header { display: flex; flex-wrap: wrap; align-items: center; justify-content: space-between; gap: 0.5rem; min-height: 2.25rem }
.panel h2 { display: flex; align-items: center; gap: 0.4rem; margin: 0; font-size: 1rem }
.panel p { margin: 0 }
.panel [role="tabpanel"] { margin: 0; padding: 0 }

/* The maps */

.map-frame { position: relative; display: grid; justify-items: center; background: var(--hatch); border-radius: var(--radius) }

.map {
  position: relative;
  width: min(100%, max(26rem, 100vh - 27rem) * var(--shape));
  aspect-ratio: var(--shape);
  box-shadow: 0 0 0 1px var(--card);
  user-select: none;
}

.map canvas, .map > svg { position: absolute; inset: 0; width: 100%; height: 100% }
.map canvas { image-rendering: pixelated }
.map > svg { overflow: visible; pointer-events: none }
.map path, .map line { fill: none; vector-effect: non-scaling-stroke; stroke-linecap: square }
.map text { font-size: 10px; font-weight: 650; text-anchor: middle; dominant-baseline: central }
.crop-outline { stroke: light-dark(#4b4a3c, #0d0c0a); stroke-width: 1.25 }
.true-line { stroke: var(--true-line); stroke-width: 1.75; stroke-linejoin: round }
#boundary-area::before { content: ""; display: inline-block; width: 1.15rem; margin-inline: 0.3rem; vertical-align: middle; border-top: 2px solid var(--true-line) }
#boundary-area b { white-space: nowrap; color: var(--foreground) }

.compass, .scale-bar { position: absolute; right: 0.6rem; font-size: 0.7rem; font-weight: 600; white-space: nowrap; pointer-events: none; text-shadow: 0 0 3px var(--card), 0 0 3px var(--card) }
.compass { bottom: 1.9rem }
.scale-bar { bottom: 0.5rem; text-align: center; border-bottom: 2px solid }

.sample circle { fill: #7a3e1d; stroke: white; stroke-width: 1.25 }
.sample text { fill: var(--ink); stroke: white; stroke-width: 2.5; stroke-linejoin: round; paint-order: stroke }

.legend { display: flex; flex-wrap: wrap; gap: 0.2rem 0.7rem; margin: 0; padding: 0; list-style: none; font-size: 0.78rem; color: var(--muted-foreground) }
.legend li { display: flex; align-items: center; gap: 0.25rem; margin: 0 }
.color-chip { display: inline-block; flex: none; width: 0.85rem; height: 0.85rem; border-radius: 3px; box-shadow: inset 0 0 0 1px #8885 }
.hatched { background: var(--hatch) }

.pass { stroke: #22271f40; stroke-width: 0.75 }
.pass-arrow { fill: light-dark(#4b4a3c, #9a9784) }

/* The spreader's settings */

.settings { display: grid; grid-template-columns: auto repeat(3, 1fr) 1.3fr repeat(4, 1fr); align-items: center; gap: 0.5rem 0.75rem; padding-block: 0.5rem 0.65rem }
.settings h2 { margin-right: 0.5rem }

.entry { gap: 0.15rem; min-width: 0; margin: 0; font-size: 0.8rem }
.entry input { flex: 1 1 auto; width: 3.1rem; min-width: 2rem; padding-right: 0; font-weight: 600; font-variant-numeric: tabular-nums }
.entry .input { flex-wrap: nowrap }
.unit { font-size: 0.72rem; font-weight: 400; white-space: nowrap; color: var(--muted-foreground) }

/* The summary */

.summary { display: grid; grid-template-columns: repeat(3, 1fr); align-content: space-around; gap: 0.5rem 1.25rem; margin: 0; padding-inline: 1.25rem }
.summary dt { display: flex; align-items: center; gap: 0.35rem; font-size: 0.8rem; font-weight: 600; color: var(--foreground) }
.summary dd { margin: 0; font-size: 0.8rem; color: var(--muted-foreground); font-variant-numeric: tabular-nums }
.summary .figure { white-space: nowrap; font-size: clamp(1.2rem, 5vw, 1.6rem); font-weight: 650; line-height: 1.25; color: var(--foreground) }
.causes { grid-column: span 2; max-width: 19rem }
.causes dd { display: flex; justify-content: space-between; gap: 1rem; line-height: 1.35 }
.causes b { white-space: nowrap; color: var(--foreground) }

/* Painting */

#painted { cursor: crosshair; touch-action: none }
.halo { stroke: white; stroke-width: 3.5 }
.cursor { stroke: var(--ink); stroke-width: 1.25 }
.tools { display: flex; flex-wrap: wrap; align-items: center; gap: 0.4rem 0.6rem }
.brush-size { display: flex; align-items: center; gap: 0.4rem; margin: 0; font-size: 0.78rem; white-space: nowrap; color: var(--muted-foreground) }
.brush-size input { width: 5.5rem }

.inks { display: flex; flex-wrap: wrap; align-items: center; gap: 0.15rem }
.inks .entry { width: 6rem; margin-inline: 0.2rem auto }
/* These have their own line, so that a typed rate's new chip can't push them from under a click. */
.exclusions { display: flex; flex-basis: 100%; gap: 0.15rem }
.ink { display: flex; align-items: center; gap: 0.25rem; width: auto; padding: 0.3rem; font-size: 0.78rem; border-radius: 6px }
.ink .color-chip { width: 1.15rem; height: 1.15rem }
.ink:hover { background: var(--muted) }
.ink[aria-pressed="true"] { box-shadow: inset 0 0 0 2px var(--foreground) }

/* The findings below the maps */

.findings { display: grid; grid-template-columns: repeat(3, minmax(0, 1fr)); gap: 0.75rem }
.pair { display: grid; grid-template: 1fr auto / minmax(0, 1fr); gap: 0.75rem }
.note { font-size: 0.8rem; color: var(--muted-foreground) }
.entries { display: flex; gap: 0.6rem }
.entries > * { flex: 1; min-width: 0; align-content: start }
main > .alert { margin: 0 }

.rows { max-height: 28rem; font-size: 0.85rem; font-variant-numeric: tabular-nums }
.rows table { min-width: 0 }
.rows tr { --row-background: var(--card) }
.rows :is(td, th) { height: auto; padding: 0.3rem 0.4rem }
#refills .rows { max-height: none }
.refill-at { display: flex; align-items: center; gap: 0.5rem; white-space: nowrap }
.coordinate { white-space: nowrap }
.distance { display: block; font-size: 0.78rem }

@media screen {
  /* This is less than 13 rows, so a table that says to scroll always does. */
  #refills .rows.long { max-height: 25rem }
}

.pin { display: inline-grid; place-items: center; min-width: 1.3rem; height: 1.3rem; font-size: 0.72rem; font-weight: 650; color: white; background: var(--pin); border-radius: 1rem }
.refill { --pin: #1565b8 }
.color-chip.refill { background: var(--pin); border-radius: 50% }
.map .refill circle { fill: var(--pin); stroke: white; stroke-width: 1.5 }
.map .refill text { fill: white }

.total { display: flex; justify-content: space-between; padding-inline: 0.5rem }
.order-line { display: flex; flex-wrap: wrap; align-items: baseline; gap: 0.2rem 0.75rem }
.order-line strong { font-size: 1.6rem; color: var(--primary-text) }
.order-line span { color: var(--muted-foreground) }
.order-line b { margin-left: auto }

.bearing { display: flex; align-items: center; justify-content: space-between; gap: 0.4rem; width: 100%; font-weight: 600; color: var(--primary-text) }
.bearing:hover { text-decoration: underline }
.bearing span { display: grid }
.rows tr:has(.bearing[aria-pressed="true"]) { --row-background: light-dark(#e6f1dc, #1d3324) }
.score { display: flex; align-items: center; justify-content: end; gap: 0.5rem }
.bar { display: flex; flex: 1; min-width: 3rem; height: 0.5rem; overflow: hidden; background: #8883; border-radius: 1rem }
.bar span { background: #8fc572 }
.best { color: var(--primary-text); font-weight: 700 }
.best .bar span { background: #277a4a }

.pin.flag { --pin: var(--flag); border-radius: 5px }
.map .flag rect { fill: var(--flag); stroke: white }
.map .flag text { font-size: 8.5px; fill: white }
.flag-outline { stroke: var(--flag); stroke-width: 1.25 }
.flag-outline.pointed { stroke-width: 4 }
.patch-list { max-height: 25rem; margin: 0; padding: 0; overflow-y: auto; list-style: none }
.patch-list li { display: flex; align-items: center; gap: 0.6rem; margin: 0; padding-block: 0.4rem; border-top: 1px solid var(--border) }
.patch-list div { display: grid; flex: 1; font-size: 0.88rem }
.patch-list small { font-size: 0.78rem; color: var(--muted-foreground) }
.too-large { padding-inline: 0.6rem; white-space: nowrap }
.patch-list button { color: var(--primary-text); white-space: nowrap }

/* The soil samples */

.soil { width: min(29rem, 100vw); max-width: none }
.soil::backdrop { background: #0002; backdrop-filter: none }
.soil header { display: flex; align-items: center; gap: 0.5rem }
.soil header > :first-child { flex: 1 }
.soil h2 { font-size: 1.2rem }
.soil h3 { margin: 0; font-size: 0.95rem }
.soil .primary { width: 100%; margin-bottom: 1.25rem }
.soil .rows { max-height: none }
.bands { display: grid; grid-template-columns: auto 1fr auto 1fr; align-items: center; gap: 0.35rem 0.5rem; margin-block: 0.75rem }
.bands .above { grid-column: span 3; text-align: right }

/* The drive */

.transport { display: flex; flex-wrap: wrap; align-items: center; gap: 0.4rem 0.75rem; font-size: 0.82rem; font-variant-numeric: tabular-nums }
.transport button { width: 5.75rem }
.transport input { flex: 1; width: 4rem }
#pass { min-width: 5.5rem }
.hopper { display: flex; align-items: center; gap: 0.4rem }
.hopper .bar { flex: none; width: 3.5rem }
.hopper .bar span { background: #3d8ad8 }
.hopper b { min-width: 3.6rem; text-align: right }
.gates { display: flex; align-items: center; flex-wrap: wrap; gap: 0.25rem }
.gates .note { margin-right: 0.3rem }
.gate { display: flex; align-items: center; gap: 0.3rem; width: auto; min-width: 3.4rem; padding: 0.15rem 0.35rem; font-size: 0.8rem; font-variant-numeric: tabular-nums; border-radius: 6px }

.map .bare-soil { clip-path: url(#crop); stroke: #c9a585; stroke-linecap: butt; vector-effect: none }
.machine .wheels { fill: var(--ink) }
.machine .body { fill: #f5c518; stroke: var(--ink) }
.machine .section { fill: #1faa59; stroke: var(--ink); stroke-width: 0.75; vector-effect: non-scaling-stroke }
.machine .shut { fill: #e5322d }

#spread { cursor: pointer }
.readout { position: absolute; top: 0.35rem; left: 0.35rem; padding: 0.15rem 0.5rem; font-size: 0.78rem; color: white; background: #22271fd9; border-radius: 5px; pointer-events: none }
.gate[aria-pressed="true"] { box-shadow: inset 0 0 0 1.5px var(--foreground) }

.profile { display: grid; grid-template-columns: auto minmax(0, 1fr); gap: 0.15rem 0.4rem; margin: 0; font-size: 0.72rem; color: var(--muted-foreground) }
.profile .axis { display: flex; flex-direction: column; justify-content: space-between; line-height: 1; text-align: right }
.profile svg { width: 100%; height: 4.5rem; overflow: visible; border-block: 1px solid var(--border) }
.profile svg * { vector-effect: non-scaling-stroke }
.profile .wanted { fill: #8fc57299 }
.profile .given { fill: none; stroke: var(--foreground); stroke-width: 2; stroke-linejoin: round }
.profile line { stroke: #d9a400; stroke-width: 2 }
.profile figcaption { grid-column: 2; display: flex; flex-wrap: wrap; gap: 0 0.75rem; margin: 0; font-size: inherit }
.profile figcaption :first-child { margin-right: auto }
.key-wanted::before, .key-given::before { content: ""; display: inline-block; width: 0.9rem; margin-right: 0.3rem; vertical-align: middle }
.key-wanted::before { height: 0.6rem; background: #8fc57299 }
.key-given::before { height: 2px; background: var(--foreground) }

/* Importing a boundary */

.boundary-form { overflow-wrap: anywhere }
.polygons { display: grid; gap: 0.4rem; max-height: 12rem; padding: 0.2rem; overflow-y: auto }

/* Help */

.help { width: min(38rem, 94vw); max-width: none }
.help h2 { outline: none }
.help h3 { margin-block: 1rem 0.4rem; font-size: 0.95rem }

/* Smaller screens */

@media (width < 78rem) {
  .findings { grid-template-columns: repeat(2, minmax(0, 1fr)) }
  .pair { grid-column: 1 / -1; grid-template: auto / subgrid }
  .brush-size input { width: 4rem }
  .halves > .panel > header h2 { flex-basis: 100% }
}

@media (width < 70rem) {
  .settings { grid-template-columns: repeat(4, minmax(0, 1fr)) }
  .settings h2 { grid-column: 1 / -1 }
}

@media screen and (width < 50rem) {
  .findings { grid-template-columns: minmax(0, 1fr) }
}

@media screen and (width < 36rem) {
  main, .top-bar { padding-inline: 0.4rem }
  .panel { padding-inline: 0.6rem }
  .settings { grid-template-columns: 1fr 1.4fr 1.05fr; column-gap: 0.4rem }
  .settings h2 { grid-column: auto; margin: 0 }
  .summary { column-gap: 0.6rem }
  .marker { scale: 1.45 }
  .score .bar { display: none }
  #directions :is(td, th) { padding-inline: 0.15rem }
}

/* On paper, it's a job sheet for the driver. */

@media print {
  :root { --desk: white; font-size: 12px; --font-size: 11px; print-color-adjust: exact }
  /* Whatever comes and goes is left out, so that the sheet is the same whenever it's printed. */
  dialog, [popover], .readout, .bare-soil, .machine, .cursor, .halo, .pointed { display: none }
  .actions, .tools, .cab, .inks .entry, #back-to-crop, .scroll-note, [role="tablist"], #directions, #patches { display: none }
  main { padding: 0.5rem 0 }
  .halves { grid-template-columns: repeat(auto-fit, minmax(40%, 1fr)) }
  .map { width: min(100%, 24rem * var(--shape)) }
  .ink[aria-pressed="true"] { box-shadow: none }
  .exclusions { flex-basis: auto }
  .refill-at [aria-pressed="false"] { display: none }
  .summary { grid-template-columns: repeat(6, 1fr) }
  .marker { scale: 1.3 }
}
