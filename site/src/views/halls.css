.halls { flex: 1 1 20rem; display: flex; align-items: center; gap: 0.5rem; min-width: 0 }
.hall-row { display: flex; align-items: center; gap: 0.25rem; min-width: 0 }
.hall-tabs { flex: 0 1 auto; min-width: 0; margin: 0; overflow-x: auto; border: 0; box-shadow: none }

/* A name that's longer than the row wraps, so that all of it can be in sight. */
.hall-tabs :global([role="tab"]) { flex: none; max-width: 100%; height: auto; white-space: normal }
.name { overflow-wrap: anywhere; text-align: start }

/* Its width is fixed, or the count would change how many halls fit. */
.more { flex: none; gap: 0; width: 2.6rem; padding: 0; font-variant-numeric: tabular-nums; color: var(--light) }
.more[aria-disabled="true"] { color: var(--muted-foreground); opacity: 0.5 }

.tools { display: flex; flex: none }
.hall { position: relative; display: inline-flex; align-items: center; gap: 0.4rem }
.hall :global(svg) { flex: none; color: var(--light) }
.short :global(svg) { color: var(--gap) }

/* The tools go up beside the title, which leaves the tabs a row of their own. */
@media screen and (max-width: 800px) {
  .halls { display: contents }
  .tools { margin-left: auto }
  .hall-row { order: 1; width: 100% }
}

@media print { .tools, .more, .hall-tabs :global([aria-selected="false"]) { display: none } }
