@import "stet/look";
@palette { color: #1f3f86; gray: warm; buttons: ink }

:root {
  --radius: 4px;
  --font-size: 14px;
  --font-heading: "Iowan Old Style", "Palatino Linotype", Palatino, Georgia, serif;
  --paper: #f4eee0;
  --rule: #d6cdb8;
}

html, body { height: 100%; overflow: hidden; background: var(--paper); }

/* The whole page is one piece of paper, with the controls printed in its margin. */
main {
  display: grid;
  grid-template: minmax(0, 1fr) / 19rem minmax(0, 1fr);
  height: 100dvh;
  background: var(--paper);
}

figure { position: relative; display: grid; grid-template: minmax(0, 1fr) auto / minmax(0, 1fr); margin: 0; }
#sheet { width: 100%; height: 100%; touch-action: none; cursor: crosshair; }
figcaption { height: 2.4rem; margin: 0; padding: 0 1rem; text-align: center; font: italic 1.1rem/1.15 var(--font-heading); }

/* It lies over the sheet's edge, so that the sheet doesn't move under a brush when it appears. */
.notice { position: absolute; inset: 0.4rem 0.4rem auto; width: fit-content; margin: 0 auto; padding: 0.3rem 0.8rem; border-radius: var(--radius); background: #8a2f14; color: var(--paper); pointer-events: none; }

aside { display: flex; flex-direction: column; gap: 1.1rem; padding: 1.25rem 0.5rem 1rem 1.5rem; overflow-y: auto; }
aside p { margin: 0; color: var(--muted-foreground); }
h1 { margin: 0 0 0.5rem; font: italic 400 1.9rem/1.08 var(--font-heading); }
h2 { margin: 0; font: 600 0.72rem/1 var(--font-sans); letter-spacing: 0.12em; text-transform: uppercase; color: var(--muted-foreground); }
aside section { display: grid; gap: 0.6rem; padding-top: 0.9rem; border-top: 1px solid var(--rule); }

.buttons { display: flex; gap: 0.35rem; }
.buttons.journey { display: grid; grid-template-columns: repeat(6, 1fr); }
.journey button { grid-column: span 2; }
.journey button:nth-child(n + 4) { grid-column: span 3; }
.buttons.arranging { display: grid; grid-template-rows: auto auto; grid-auto-flow: column; }
.buttons button { flex: 1 1 auto; padding-inline: 0.4rem; }
aside button:not(.primary, .plain) { background: transparent; border: 1px solid var(--rule); box-shadow: none; }
aside button:not(.primary, .plain):hover { background: #fbf7ec; }
aside button:not(.primary, .plain)[aria-pressed="true"] { background: #2b2823; border-color: #2b2823; color: var(--paper); }

/* The strip is as tall for eight pictures as for two, so no button moves when one is added. */
.pictures ol { --across: 2; --tallest: 5.2rem; --between: 1.5rem; display: grid; grid-template-columns: repeat(var(--across), minmax(0, 1fr)); gap: 0.6rem var(--between); align-content: center; height: 7rem; margin: 0; padding: 0; list-style: none; }
.pictures ol:has(> :nth-child(3)) { --across: 3; --between: 1rem; }
.pictures ol:has(> :nth-child(4)) { --across: 4; --tallest: 3.2rem; }
.pictures ol:has(> :nth-child(3)) .name { display: none; }
.pictures li { position: relative; margin: 0; }
.pictures li > svg { position: absolute; top: 50%; right: 100%; width: var(--between); height: 0.85rem; translate: 0 -50%; color: var(--muted-foreground); }
.pictures li button { display: flex; flex-direction: column; align-items: center; justify-content: center; gap: 0.35rem; width: 100%; height: 100%; min-width: 0; padding: 0; background: none; }
.pictures .name { display: flex; gap: 0.3rem; align-items: center; font-size: 0.9rem; white-space: nowrap; }
.pictures .frame { --shape: 3 / 2; position: relative; flex: none; width: min(100%, var(--tallest) * var(--shape)); }
.pictures .frame.portrait { --shape: 2 / 3; }
.pictures canvas { display: block; width: 100%; min-height: 0; aspect-ratio: var(--shape); height: auto; contain: size; border-radius: 3px; box-shadow: 0 0 0 1px var(--rule); }
.pictures li button:hover canvas { box-shadow: 0 0 0 1px #2b2823; }
.pictures li button[aria-pressed="true"] canvas { box-shadow: 0 0 0 2px #2b2823; }
.pictures .frame > svg { position: absolute; top: -0.35rem; right: -0.35rem; width: 1rem; height: 1rem; fill: #1f3f86; stroke: var(--paper); }

.buttons .swatch { flex: none; align-self: center; width: 1.9rem; height: 1.9rem; min-height: 0; border: 3px solid var(--paper); border-radius: 50%; }
.buttons .swatch[aria-pressed="true"] { box-shadow: 0 0 0 2px #2b2823; }
.sliders { display: grid; grid-template-columns: 1fr 1fr; gap: 0.8rem; }
.sliders input { width: 100%; min-width: 0; }

.waiting { --swatch: #c9bfa6; }
.queuing { --swatch: #d9502a; }
.traveling { --swatch: #d08a12; }
.settled { --swatch: #1f3f86; }
.bar { display: flex; height: 6px; overflow: hidden; border-radius: 3px; }
.bar span { background: var(--swatch); }
.tally dl { display: grid; grid-template-columns: 1fr auto; gap: 0.15rem 0; margin: 0; }
.tally dt { font-size: inherit; color: var(--muted-foreground); font-weight: 400; }
.tally dt[class]::before { content: ""; display: inline-block; width: 0.55em; height: 0.55em; margin-right: 0.55em; border-radius: 50%; background: var(--swatch); }
.tally dd { margin: 0; font-size: inherit; text-align: right; font-variant-numeric: tabular-nums; }

/* A touch screen has larger controls. */
@media (max-height: 720px), (pointer: coarse) and (max-height: 800px) {
  aside { gap: 0.7rem; }
  aside header p { display: none; }
}

@media (max-aspect-ratio: 1/1) {
  main { grid-template: minmax(0, 1fr) auto / minmax(0, 1fr); }
  aside { order: 1; gap: 0.5rem; padding: 0.3rem 0.75rem 0.75rem; }
  aside section { padding-top: 0; border: none; }
  .buttons.journey, .buttons.arranging { display: flex; }
  .arranging button { padding-inline: 0.15rem; font-size: 0.875rem; }
  .arranging svg { display: none; }
  aside .pictures { gap: 0.5rem; }
  aside .pictures ol:has(> li) { --tallest: 3rem; --between: 0.75rem; grid-template-columns: none; grid-auto-flow: column; grid-auto-columns: minmax(0, 1fr); align-content: stretch; height: 3rem; }
  .pictures li button { flex-direction: row; gap: 0.5rem; }
  .pictures .frame { max-width: 4rem; }
  .sliders label { display: flex; align-items: center; gap: 0.5rem; }
  aside header, h2 { display: none; }

  /* There's room for one row of figures: Settled, and Still to travel, which is last. */
  aside .tally { gap: 0.3rem; }
  .tally dl { grid-template-columns: auto 1fr auto auto; column-gap: 0.5rem; }
  .tally dl > :not(.settled, .settled + dd, :last-of-type) { display: none; }
  .tally .settled + dd { text-align: left; }
  figcaption { font-size: 0.95rem; }
}

/* A phone has room for the journey's five buttons in one row, but not for their icons too. */
@media (max-aspect-ratio: 1/1) and (max-width: 500px) {
  .journey svg { display: none; }
}
