.sheet { display: grid; grid-template-columns: minmax(0, 1fr); gap: 0.7rem; margin-top: 0.5rem }
header { display: flex; align-items: start; justify-content: space-between; gap: 1rem }
h2 { margin: 0; font: 400 1.4rem var(--font-heading) }
p { max-width: 46rem; margin: 0.2rem 0 0; color: var(--muted-foreground) }
button { flex: none }

@media print { button { display: none } }
