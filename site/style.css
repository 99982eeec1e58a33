@import "stet/look";
@palette { color: #8ea2e8; gray: cool; buttons: ink }

:root { color-scheme: dark; --font-size: 14px; --ground: #0b101e; --line: #232c45; }
:root, .dark {
  --background: light-dark(#fff, #0b101e);
  --card: light-dark(#fff, #101729);
  --popover: light-dark(#fff, #18213a);
  --muted: light-dark(#f3f4f8, #18213a);
  --secondary: light-dark(#f3f4f8, #18213a);
  --accent: light-dark(#f3f4f8, #232c45);
  --muted-foreground: light-dark(#555d70, #a3aec9);
}
html, body, main { margin: 0; background: var(--ground); }

/* These match the table in colors.stet. */
.ink-coral { --ink: #ff6b6b; }
.ink-gold { --ink: #ffc94d; }
.ink-aqua { --ink: #35e0d0; }
.ink-violet { --ink: #a78bfa; }
.swatch { display: inline-block; flex: none; width: 0.8em; height: 0.8em; border-radius: 50%; background: var(--ink); }

/* The picture, and the buttons around it */
main { display: grid; grid-template-columns: minmax(0, 1fr) 21rem; height: 100dvh; }
.stage { position: relative; display: grid; grid-template: auto minmax(0, 1fr) auto / minmax(0, 1fr); min-height: 0; }
.stage > .bar { display: flex; flex-wrap: wrap; gap: 0.5rem 1rem; align-items: center; justify-content: space-between; padding: 0.75rem 1rem 0; }
.scenes { max-width: 100%; overflow-x: auto; }
.suggestion { flex-basis: 100%; margin: 0; color: var(--muted-foreground); }
.bar .row { --gap: 0.4rem; }
.stage > .toolbox { flex-direction: column; gap: 0.35rem; padding: 0.25rem 0.5rem 0.6rem; }
.toolbox .row { justify-content: center; }
.inks button { padding-inline: 0.6rem; }
.inks .swatch { width: 1em; height: 1em; }
.inks.idle { opacity: 0.55; }
.advice { margin: 0; text-align: center; color: var(--muted-foreground); }
.picture { position: relative; }
canvas { position: absolute; inset: 0; width: 100%; height: 100%; touch-action: none; cursor: crosshair; }
canvas:focus-visible { outline-offset: -2px; }
#key-advice { display: none; position: absolute; inset: auto 1rem 0.4rem; margin: 0; text-align: center; pointer-events: none; }
canvas:focus-visible + #key-advice { display: block; }
.no-gpu { position: absolute; inset: 40% 1rem auto; text-align: center; }

/* The card for one link */
.link-card { position: absolute; top: 0.5rem; left: 1rem; width: 16.5rem; padding: 0.7rem 0.85rem; border: 1px solid var(--line); border-radius: 0.6rem; background: #101729ee; pointer-events: none; font-variant-numeric: tabular-nums; }
.link-card.right { left: auto; right: 1rem; }
.link-card.low { top: auto; bottom: 0.5rem; }
.link-card h2 { display: flex; justify-content: space-between; margin: 0; font: inherit; font-size: 0.85rem; color: var(--muted-foreground); }
.link-card ul { margin: 0.3rem 0; padding: 0; list-style: none; }
.link-card li { display: grid; grid-template-columns: 3rem 2.1rem 1.2rem 2.1rem 1fr 2.1rem; align-items: center; margin: 0; text-align: center; opacity: 0.6; }
.link-card li.steepest { font-weight: 700; opacity: 1; }
.link-card .name { color: var(--ink); text-align: left; }
.link-card p { min-height: 3em; margin: 0; }
.gauge span { display: block; height: 0.5rem; border-radius: 0.25rem; background: var(--ink); }

/* The panel */
aside { overflow-y: auto; padding: 0.7rem 1.25rem 0.5rem; background: #101729; border-left: 1px solid var(--line); }
aside h1 { margin: 0 0 0.2rem; font: 600 1.35rem/1.15 Georgia, "Iowan Old Style", serif; }
aside p { margin: 0; color: var(--muted-foreground); }
aside header p { font-size: 0.8rem; line-height: 1.3; }
aside section { margin-top: 0.5rem; padding-top: 0.5rem; border-top: 1px solid var(--line); }

.slider { display: grid; grid-template-columns: 1fr auto; }
.slider + .slider { margin-top: 0.15rem; }
.slider span { color: var(--muted-foreground); font-variant-numeric: tabular-nums; }
.slider input { grid-column: span 2; width: 100%; margin: 0; }

.verdict { display: flex; gap: 0.5rem; align-items: baseline; justify-content: space-between; white-space: nowrap; }
.verdict strong { font-size: 1rem; font-weight: 600; }
.verdict > span { font-size: 0.75rem; color: var(--muted-foreground); }
.figures { display: grid; grid-template-columns: repeat(5, minmax(min-content, 1fr)); gap: 0.4rem; margin: 0.3rem 0 0; }
.figures div { display: flex; flex-direction: column-reverse; justify-content: flex-end; margin: 0; }
.figures dt { width: min-content; min-width: 2.6em; margin: 0; font-size: 0.75rem; font-weight: 400; line-height: 1.15; color: var(--muted-foreground); }
.figures dd { margin: 0; font-size: 1rem; font-weight: 600; font-variant-numeric: tabular-nums; color: var(--foreground); }

.details { margin-top: 0.3rem; }
.details [role="tabpanel"] { min-height: 16rem; margin: 0; padding: 0.4rem 0 0; }

.chart { font-size: 0.75rem; line-height: 1.3; font-variant-numeric: tabular-nums; }
.chart svg { display: block; width: 100%; margin-bottom: 2px; outline-offset: 0; touch-action: pan-y; cursor: pointer; user-select: none; }
.chart .asked, .chart .trip { --paint: var(--foreground); }
.chart .delivered { --paint: #6c82cf; }
.chart .turned-away { --paint: #f08a3c; }
.chart .mark { --paint: #f3a6d8; }
.column > * { fill: var(--paint, transparent); }
.column.chosen .backing { fill: #ffffff30; }
.column.under-way > :not(.backing, .mark) { opacity: 0.5; }
.scale text { fill: var(--muted-foreground); font-size: 11px; }
.scale path { stroke: var(--line); }
.legend { display: flex; justify-content: space-between; margin: 0 0 0.2rem; padding: 0; list-style: none; color: var(--muted-foreground); }
.legend li { display: flex; gap: 0.25rem; align-items: center; margin: 0; }
.legend li::before { content: ""; width: 8px; height: 8px; background: var(--paint); }
.legend .asked::before { height: 2px; }
.legend .mark::before { clip-path: polygon(50% 0, 100% 100%, 0 100%); }
.chart .axis { font-size: 11px; }
.chart .step { max-height: 7.8em; margin-top: 0.2rem; overflow-y: auto; }
.step strong { color: var(--foreground); }
.step .changed { display: block; color: #f3a6d8; }

.side-view h2 { margin: 0 0 0.3rem; font: inherit; }
.side-view svg { display: block; width: 100%; overflow: visible; border-bottom: 1px solid var(--line); }
.side-view polygon { fill: var(--ink); opacity: 0.07; }
.side-view g:only-of-type polygon { opacity: 0.25; }
.side-view polyline { fill: none; stroke: var(--ink); stroke-width: 1.6; stroke-linejoin: round; }
.side-view .ground { stroke-width: 1; stroke-dasharray: 3 3; opacity: 0.6; }
.side-view text { fill: var(--muted-foreground); font-size: 12px; }
.axis { display: flex; justify-content: space-between; font-size: 0.85rem; }

.ledger { border: 0; background: none; }
.ledger table { min-width: 0; width: 100%; table-layout: fixed; }
.ledger :is(th, td) { height: auto; padding: 0.1rem 0; border: 0; background: none; overflow: visible; white-space: nowrap; }
.ledger tr { --row-background: transparent; background: none; box-shadow: none; }
.focus { margin-left: -0.5rem; }
.focus[aria-pressed="true"] { background: color-mix(in srgb, var(--ink) 25%, transparent); }

.follower p { min-height: 2.6em; margin-top: 0.3rem; font-size: 0.8rem; line-height: 1.25; }

.help { width: 34rem; }
.help p { color: var(--foreground); }

/* Beside the panel, a touch screen's full-sized tools only just fit in a window of 860px. So the
   smaller ones are used up to 55rem, which is 880px. */
@media (max-width: 55rem), (max-height: 520px) {
  .scenes button { padding-inline: 0.45rem; font-size: 0.85rem; }
  .tools button { flex-direction: column; gap: 0; height: auto; padding: 0.3rem 0.6rem; font-size: 0.8rem; }
}

@media (max-width: 760px), (max-height: 520px) {
  main { display: block; height: auto; }
  /* The stage leaves room below it for the verdict and the hint's slider. */
  .stage { min-height: calc(100dvh - 5rem); grid-template-rows: auto minmax(16rem, 1fr) auto; }
  .stage > .bar { justify-content: center; gap: 0.35rem; padding: 0.4rem 0.5rem 0; }
  .suggestion, .advice { min-height: 2.6em; font-size: 0.85rem; line-height: 1.3; text-align: center; }
  aside { display: flex; flex-direction: column; padding-top: 0.3rem; border-left: 0; }
  aside .verdict { order: -2; margin: 0; padding: 0; border: 0; }
  aside .sliders { order: -1; margin: 0 0 0.3rem; padding: 0; border: 0; }
  .slider + .slider { margin-top: 0.6rem; }
  .details [role="tabpanel"] { min-height: 0; }
  aside header { order: 1; margin-block: 0.9rem; }
}
