@import "stet/look";

@palette { color: #f2b04a; gray: cool }

/* The page is always dark, as a hall is during a show. Amber is light, and pink is a gap in it. */
:root {
  --font-heading: "Iowan Old Style", "Palatino Linotype", Palatino, Georgia, "Liberation Serif", serif;
  --light: #f2b04a;
  --glow: #ffe6b3;
  --gap: #ff8fb1;
  --face: #7fdcf0;
  --place: #8fdca4;
  --panel: #14141d;
  --rule: #31313f;
}

@media screen { body { background: #0b0b11 } }

.page { max-width: 110rem; margin: 0 auto; padding: 0 1.5rem 2rem; background: none }
.desk { display: grid; grid-template-columns: 17rem minmax(0, 1fr); align-items: start; gap: 1rem; margin: 0; padding: 1rem 0 0 }

.masthead {
  display: flex;
  flex-wrap: wrap;
  align-items: center;
  gap: 0.6rem 1rem;
  padding: 0.5rem 0;
  border-bottom: 1px solid var(--rule);
}

.masthead h1 { display: flex; align-items: center; gap: 0.5rem; min-width: 17rem; margin: 0; font: 400 1.4rem var(--font-heading) }
.masthead > p { margin: 0; font-size: 0.85rem; color: var(--muted-foreground) }
.masthead h1 svg { color: var(--light) }
main { display: grid; grid-template-columns: minmax(0, 1fr); gap: 1.1rem }

.assumptions ul { max-width: 46rem; color: var(--muted-foreground) }

/* What the pictures share. */
.figures { display: grid; grid-template-columns: repeat(auto-fit, minmax(min(100%, max(26rem, 40%)), 1fr)); gap: 1rem }

figure {
  display: flex;
  flex-direction: column;
  margin: 0;
  overflow: hidden;
  border: 1px solid var(--rule);
  border-radius: 10px;
  background: var(--panel);
  color: #e9e9f2;
  break-inside: avoid;
  print-color-adjust: exact;
}

figcaption { display: flex; flex-wrap: wrap; align-items: baseline; justify-content: space-between; gap: 0 1rem; margin: 0; padding: 0.5rem 0.85rem }
figcaption h2 { margin: 0; font: 600 0.9rem var(--font-sans); color: #e9e9f2 }
figcaption span, figure footer { font-size: 0.8rem; color: #a9a9bb }
figure footer { margin-top: auto; padding: 0.5rem 0.85rem 0.7rem }

.definitions { position: absolute; width: 0; height: 0 }
.picture { display: block; width: 100%; user-select: none; font-size: 13px }
.scrubbed { cursor: ew-resize; touch-action: pan-y }
.picture text { fill: #a9a9bb; stroke: #101018; stroke-width: 3; stroke-linejoin: round; paint-order: stroke }
.picture text.bright { fill: #f1f1f8 }
.picture .gap { fill: url(#stripes); stroke: var(--gap) }
.picture .face-line { fill: none; stroke: var(--face); stroke-dasharray: 4 4 }
.picture .cone { fill: var(--light); fill-opacity: 0.11 }
.picture .axis { stroke: var(--glow); stroke-opacity: 0.55; stroke-dasharray: 1 4; stroke-linecap: round }
.picture .hall { fill: #0d0d15 }
.picture .stage { fill: #2b2226 }
.picture .wall { fill: #343446 }
.picture .lit { fill: none; stroke: var(--light); stroke-width: 6 }
.picture .shaded { fill: none; stroke: #6f63e8; stroke-width: 6 }
.span path { fill: none; stroke: #77778c }
.lantern { fill: #4a4a5e; stroke: #b9b9cc; stroke-linejoin: round }
.lantern .lens { stroke: var(--glow); stroke-width: 3; stroke-linecap: round }

.legend { display: flex; flex-wrap: wrap; gap: 0.15rem 0.9rem }
.key { display: inline-flex; align-items: center; gap: 0.35rem }
.key i { width: 1rem; height: 0.6rem; border-radius: 50% }
.key-pool { background: #c98f3c }
.key-patch { border: 1.5px solid var(--face) }
.key-shadow { background: #6f63e8 }
.key-gap { background: var(--gap) }
.key :is(.key-line, .key-spill, .key-needed, .key-face) { height: 0; border-radius: 0 }
.key .key-handle { width: 0.8rem; height: 0.8rem; border: 1px dashed var(--glow) }
.key :is(.key-place, .key-unused) { flex: none; width: 0.8rem; height: 0.8rem }
.key-place { border: 1.5px solid var(--place); background: color-mix(in srgb, var(--place) 35%, transparent) }
.key-unused { border: 1.5px dashed #c9c9d8 }
.key-line { border-top: 2px solid var(--glow) }
.key-spill { border-top: 2px dotted var(--light) }
.key-needed { border-top: 1px dashed #e9e9f2 }
.key-face { border-top: 1px dashed var(--face) }

@media print, (max-width: 1270px) { .masthead > p { display: none } }
@media screen and (max-width: 520px) { .picture { font-size: 18px } }

@media screen and (max-width: 800px) {
  .page { padding: 0 0.9rem 5rem }
  .masthead { gap: 0.1rem 0 }
  .masthead h1 { min-width: 0 }
  .desk { display: block }
  .toasts { --toasts-inset: auto 1rem 4.5rem auto }
  .page:has(.controls.open) { padding-bottom: 50dvh }
}

@media print {
  .page { padding: 0 }
  .desk { display: block }
  .figures { grid-template-columns: 1fr 1fr }
  .assumptions, .toasts, #front, #side { display: none }
}
