@import "stet/look";
@palette { color: #e0304f; gray: cool }

/* The first six match the colors on the map. */
:root {
  --direct: #8fd3ff;
  --detour: #ffc65c;
  --diverted: #e08bff;
  --held: #ff8a3d;
  --boarding: #a9bccb;
  --full: #2cf0c4;
  --ink: #e6edf3;
  --faint: #93a4b5;
  --radius: 8px;
  --font-size: 14px;
}

html, body { margin: 0; height: 100%; overflow: hidden; background: #04080f; }
main { color: var(--ink); background: none; font-variant-numeric: tabular-nums; user-select: none; }

.surface { position: fixed; inset: 0; touch-action: none; cursor: crosshair; }
.surface.tool-move { cursor: grab; }
canvas { position: fixed; inset: 0; width: 100%; height: 100%; max-width: none; outline-offset: -2px; }

.labels { position: fixed; inset: 0; overflow: clip; pointer-events: none; cursor: auto; }
.pin { position: absolute; }
.pin > * { position: absolute; white-space: nowrap; }
.city { translate: -50% 1px; color: #c3d0dc; font-size: 11px; text-shadow: 0 0 3px #000, 0 0 3px #000, 0 0 2px #000; }
.city.minor { color: var(--faint); font-size: 10px; }
.city.closed { color: #ffb3bd; font-style: italic; }
.far .city.minor { display: none; }
.sector { translate: -50% -50%; padding: 0 5px; border-radius: 9px; background: #06141acc; color: #6fb9bb; font-size: 11px; line-height: 16px; }
.far .sector { font-size: 9px; line-height: 13px; }
.sector.full { background: var(--full); color: #03241d; font-weight: 700; }
.sector.draining { background: #e8fffa; color: #03241d; }
.volcano { translate: -50% -50%; display: grid; place-items: center; width: 24px; height: 24px; min-height: 0; padding: 0; pointer-events: auto; }
.volcano svg { width: 15px; fill: #1a0a10; stroke: #f0566a; stroke-width: 1.3; stroke-linejoin: round; }
.volcano:hover svg, .volcano[aria-pressed="true"] svg { stroke: #ffd9a0; }

.cursor { position: fixed; width: 32px; height: 32px; max-width: none; translate: -50% -50%; fill: none; stroke: #fff; stroke-width: 2; stroke-linecap: round; pointer-events: none; }
.cursor .edge { stroke: #000; stroke-width: 5.5; }

.panel { padding: 14px 16px; border: 1px solid #ffffff14; border-radius: 12px; background: #070d17f0; pointer-events: auto; }
.no-gpu { position: fixed; top: 40%; left: 50%; translate: -50%; }
.side-panels { position: fixed; inset: 16px auto 16px 16px; width: 272px; display: flex; flex-direction: column; gap: 10px; pointer-events: none; }

h1 { margin: 0; font: italic 400 23px/1.15 Georgia, "Times New Roman", serif; letter-spacing: 0; }
.clock { display: flex; align-items: center; gap: 2px; margin: 6px 0; }
.clock time { flex: 1; color: var(--faint); font-size: 15px; letter-spacing: 0.06em; }
.clock [aria-pressed="true"] { color: #fff; background: #c81e4066; }

.fleet { display: grid; gap: 2px; margin: 0; }
.fleet div { display: flex; align-items: center; gap: 9px; }
.fleet div::before { content: ""; width: 16px; height: 2px; background: var(--mark); }
.fleet :is(.held, .boarding)::before { width: 6px; height: 6px; margin: 0 5px; border-radius: 50%; }
.fleet dt { flex: 1; color: var(--faint); font-size: inherit; font-weight: 400; }
.fleet dd { margin: 0; color: var(--mark); font-weight: 600; }
.legend { display: flex; align-items: center; gap: 7px; margin: 8px 0 0; color: var(--faint); font-size: 12px; }
.legend span { padding: 0 5px; border-radius: 9px; background: var(--full); color: #03241d; font-size: 11px; font-weight: 700; }
.direct { --mark: var(--direct); }
.detour { --mark: var(--detour); }
.diverted { --mark: var(--diverted); }
.held { --mark: var(--held); }
.boarding { --mark: var(--boarding); }

.chosen { display: grid; align-content: start; gap: 9px; min-height: 0; padding-top: 9px; overflow-y: auto; font-size: 13px; }
.chosen header { display: flex; align-items: center; justify-content: space-between; margin-right: -8px; }
.chosen h2 { margin: 0; font-size: 15px; font-weight: 600; }
.chosen p { margin: 0; color: var(--faint); line-height: 1.45; }
.chosen .link { justify-self: start; min-height: auto; color: var(--faint); font-size: 12px; }

.facts { display: grid; gap: 2px; margin: 0; }
.facts div { display: flex; justify-content: space-between; gap: 8px; }
.facts dt { color: var(--faint); font-size: inherit; font-weight: 400; }
.facts dd { margin: 0; white-space: nowrap; }

/* A table on a card. Its columns keep their widths as the figures change. */
.rows { min-width: 0; max-width: none; margin: 0 -16px; background: none; }
.rows table { width: 100%; table-layout: fixed; font-size: 12px; }
.rows :is(th, td) { height: auto; min-width: 0; padding: 4px 6px; border-color: #ffffff14; vertical-align: baseline; }
.rows th { background: #070d17; color: var(--faint); }
.rows tr { --row-background: transparent; }
.rows tr:has(button):hover { --row-background: #ffffff17; }
.rows button { min-height: 0; padding: 0; font-size: inherit; }
.rows th:nth-child(2) { width: 5.4em; }

.chosen .verdict { color: var(--ink); font-weight: 600; text-wrap: balance; }
.causes { overflow: visible; }
.causes th { position: static; }
.causes th:nth-child(2) { width: 6.4em; }
.causes button { text-decoration: underline; text-decoration-color: var(--faint); text-underline-offset: 2px; }

.delay-chart svg { display: block; width: 100%; height: 64px; overflow: visible; border-bottom: 1px solid #ffffff14; }
.delay-chart polygon { fill: var(--mark); }
.delay-chart polyline { fill: none; stroke: #fff; stroke-width: 1.5; stroke-linejoin: round; vector-effect: non-scaling-stroke; }
.chart-key { display: flex; flex-wrap: wrap; gap: 0 10px; margin: -5px 0 0; padding: 0; list-style: none; color: var(--faint); font-size: 11px; }
.chart-key li { display: flex; align-items: center; gap: 4px; margin: 0; }
.chart-key li::before { content: ""; width: 8px; height: 8px; background: var(--mark); }
.chart-key .unseen::before { height: 2px; background: #fff; }
.band-ash { --mark: #c42a47; }
.band-sectors { --mark: #22c4a0; }
.band-detours { --mark: #c9963a; }
.band-waiting { --mark: #66788a; }

.bookings, .delay-chart { margin: 0; }
.bookings svg { display: block; width: 100%; height: 56px; border-top: 1px dashed var(--full); fill: #2f7079; }
.bookings .full { fill: var(--full); }
:is(.bookings, .delay-chart) figcaption { display: flex; justify-content: space-between; margin-top: 3px; color: var(--faint); font-size: 11px; }
.limit { display: flex; align-items: center; gap: 10px; font-size: inherit; }
.limit input { flex: 1; min-width: 0; }
.limit output { width: 2ch; text-align: right; }

.chosen .summary { color: var(--ink); }
.go-first { min-height: auto; padding-block: 7px; font-size: inherit; }
.chosen .sending p { color: var(--ink); }
.sending:not(:has(p)) { position: absolute; }
.first { padding: 0 5px; border-radius: 9px; background: var(--held); color: #241003; font-size: 11px; font-weight: 700; }
.key span { color: var(--mark); }
.options { display: grid; gap: 1px; margin: 0 -6px; padding: 0; list-style: none; color: var(--faint); font-size: 12px; }
.options li { display: grid; grid-template-columns: 4.4em 1fr 2.9em; align-items: center; gap: 6px; margin: 0; padding: 1px 6px; border-radius: 5px; }
.options li > :last-child { text-align: right; }
.options .taken { background: #ffffff17; color: #fff; font-weight: 600; }
.bars { display: flex; height: 5px; opacity: 0.55; }
.taken .bars { opacity: 1; }
.bars i { background: var(--mark); }

.toolbar { margin-top: auto; padding: 8px; }
.tools { display: flex; gap: 4px; }
.tools button { flex: 1; display: grid; justify-items: center; gap: 3px; padding: 8px 0 6px; border-radius: 8px; color: var(--faint); font-size: 12px; }
.tools button:hover { color: var(--ink); background: #ffffff0d; }
.tools button[aria-pressed="true"] { color: #fff; background: #c81e4066; }
.tools svg { width: 20px; height: 20px; }
.hint { min-height: 2.9em; margin: 8px 8px 2px; color: var(--faint); font-size: 13px; line-height: 1.45; }
.hint kbd { padding: 0; border: 0; background: none; box-shadow: none; color: var(--ink); font: inherit; font-weight: 600; }

/* ## Where the panels lie

   They lie down the left unless the window is narrow, as camera.stet also knows. These two blocks
   move and shrink them. What's hidden for want of room comes after. */

/* In a narrow window they lie along the top and the bottom. */
@media (width <= 700px) {
  .side-panels { inset: 8px; width: auto; gap: 6px; }
  .board { display: grid; grid-template-columns: 1fr auto; align-items: center; gap: 2px 8px; padding: 8px 12px; }
  .far .city { font-size: 9px; }
  h1 { font-size: min(18px, 4.6vw); }
  .clock { margin: 0; }
  .clock time { margin-right: 4px; }
  .fleet { grid-column: 1 / -1; display: flex; justify-content: space-between; font-size: 10px; }
  .fleet div { flex-direction: column-reverse; gap: 0; }
  .fleet div::before { content: none; }
  .fleet dd { font-size: 14px; }
  .chosen { margin-top: auto; max-height: 36vh; }
  .chosen + .toolbar { margin-top: 0; }
  .hint { min-height: 0; margin-top: 4px; font-size: 12px; }

  /* A card leaves a third of the height for the map: above it, or beside it if the phone is sideways. */
  .board:has(+ .chosen) { @media (height >= 450px) { margin-bottom: 33.4vh; } }
  .chosen { @media (width >= 500px) and (height < 450px) { max-width: 272px; max-height: none; } }
}

/* A phone that's held sideways has very little height under a browser's bars, so they close up. */
@media (width >= 640px) and (height < 350px) {
  .side-panels { inset-block: 8px; gap: 6px; }
  .board { padding-block: 8px; }
  h1 { font-size: 18px; }
  .clock { margin: 0; }
  .fleet { @media (width > 700px) { gap: 0; font-size: 13px; } }

  /* A board's headings would hide its rows, so they scroll away with the rest of the card. */
  .rows { overflow: visible; }
  .rows th { position: static; }
}

/* ## What makes way

   The tools, the clock and a card always show. Each of the other four parts has one rule here,
   which lists every window that hides it. Commas mean "or". tests/page/layout.tests has a table of
   what then shows in nine windows. */

/* The title only makes way for a card. */
h1 {
  .side-panels:has(> .chosen) & { @media (width > 700px) and (height < 350px) { display: none; } }
}

/* The counts make way for a card in most short windows, and for the cursor's hint in a very short one. */
.fleet {
  .side-panels:has(> .chosen) & {
    @media (width > 700px) and (height <= 520px), (450px <= height <= 520px), (width >= 640px) and (height < 350px) { display: none; }
  }
  .side-panels:has(~ .cursor) & { @media (width > 700px) and (height < 350px) { display: none; } }
}

/* The legend needs a wide window that isn't very short, and more height beside a card. */
.legend {
  @media (width <= 700px), (height < 350px) { display: none; }
  .side-panels:has(> .chosen) & { @media (height <= 520px) { display: none; } }
}

/* The hints make way for a card, and sooner for one with a table or a chart. With the cursor showing, a
   short window keeps just the one about the keys. Without it, a very short window has none. */
.hint {
  .side-panels:has(> .chosen) & { @media (width <= 700px), (height <= 800px) { display: none; } }
  .chosen:has(.rows, .delay-chart) + .toolbar & { @media (height <= 1100px) { display: none; } }
  .side-panels:has(~ .cursor) &:not(.keys) { @media (height <= 520px) { display: none; } }
  .side-panels:not(:has(~ .cursor)) & { @media (width >= 640px) and (height < 350px) { display: none; } }
}
