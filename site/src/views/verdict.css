.verdict { display: grid; gap: 0.9rem }
.answer { display: flex; flex-wrap: wrap; gap: 0.6rem 1rem; align-items: center; justify-content: space-between }
h2 { margin: 0; font: 400 clamp(1.6rem, 3vw, 2.2rem) / 1.15 var(--font-heading); color: var(--glow) }
.short h2 { color: var(--gap) }
p { margin: 0.2rem 0 0; color: var(--muted-foreground) }
.ways-out { display: grid; justify-items: end; gap: 0.35rem; margin-block: -0.4rem }

dl { display: grid; grid-template-columns: repeat(4, 1fr); gap: 0.8rem 1rem; margin: 0 }
dl > div { padding-left: 0.75rem; border-left: 2px solid var(--rule) }
dt, .note { font-size: 0.78rem; color: var(--muted-foreground) }
dd { margin: 0 }
.amount { font-size: 1.3rem; font-weight: 600; line-height: 1.3; font-variant-numeric: tabular-nums }

@media screen and (max-width: 1250px) { .ways-out { justify-items: start; margin-block: 0 } }
@media screen and (max-width: 1000px) { dl { grid-template-columns: 1fr 1fr } }

@media print { h2, .short h2 { color: inherit } .ways-out { display: none } }
