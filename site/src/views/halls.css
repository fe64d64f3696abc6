.halls { flex: 1 1 20rem; display: flex; align-items: center; gap: 0.5rem; min-width: 0 }
.hall-tabs { flex: 0 1 auto; min-width: 0; margin: 0; overflow-x: auto; border: 0; box-shadow: none }
.tools { display: flex; flex: none }
.hall { position: relative; display: inline-flex; align-items: center; gap: 0.4rem; white-space: nowrap }
.hall :global(svg) { color: var(--light) }
.short :global(svg) { color: var(--gap) }

@media print { .tools, .hall-tabs :global([aria-selected="false"]) { display: none } }
