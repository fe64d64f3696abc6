@import "stet/look";

@palette { color: #f2b04a; gray: cool }

/* The page is always dark, as a hall is during a show. Amber is light, and pink is a gap in it. */
:root {
  --font-heading: "Iowan Old Style", "Palatino Linotype", Palatino, Georgia, "Liberation Serif", serif;
  --light: #f2b04a;
  --glow: #ffe6b3;
  --gap: #ff8fb1;
  --face: #7fdcf0;
  --panel: #14141d;
  --rule: #31313f;
}

@media screen { body { background: #0b0b11 } }

.page {
  display: grid;
  grid-template-columns: 17rem minmax(0, 1fr);
  align-items: start;
  gap: 1.1rem 1rem;
  max-width: 110rem;
  margin: 0 auto;
  padding: 0 1.5rem 2rem;
  background: none;
}

.masthead {
  grid-column: 1 / -1;
  display: flex;
  flex-wrap: wrap;
  align-items: center;
  gap: 0.6rem 1rem;
  padding: 0.75rem 0;
  border-bottom: 1px solid var(--rule);
}

.masthead h1 { display: flex; align-items: center; gap: 0.5rem; min-width: 17rem; margin: 0; font: 400 1.4rem var(--font-heading) }
.masthead h1 svg { color: var(--light) }
main { display: grid; grid-template-columns: minmax(0, 1fr); gap: 1.1rem }

@media screen and (max-width: 800px) {
  .page { grid-template-columns: minmax(0, 1fr); padding: 0 0.9rem 5rem }
  .page:has(.controls.open) { padding-bottom: 50dvh }
}

@media print { .page { grid-template-columns: minmax(0, 1fr); padding: 0 } }
