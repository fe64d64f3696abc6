.grid { stroke: var(--rule) }
.area { fill: var(--light); fill-opacity: 0.16 }
.spill { fill: none; stroke: var(--light); stroke-width: 1.5; stroke-dasharray: 1 4; stroke-linecap: round }
.total { fill: none; stroke: var(--glow); stroke-width: 2.5; stroke-linejoin: round }
.needed { stroke: #e9e9f2; stroke-dasharray: 6 5 }
.face-dot { fill: var(--face); stroke: var(--panel); stroke-width: 2 }

.actor { margin-top: 0.4rem; gap: 0.1rem; font-size: inherit; font-weight: 400; color: var(--face) }
.slider { width: 100% }

.gaps { display: flex; flex-wrap: wrap; gap: 0.3rem; margin: 0.4rem 0 0; padding: 0; list-style: none }
.gaps li { margin: 0; padding: 0.1rem 0.5rem; border-radius: 1rem; background: #ff8fb122; color: var(--gap) }

@media print { .actor { display: none } }
