p { margin: 0.2rem 0 0.3rem; font-size: 0.8rem; color: var(--muted-foreground) }
[role="alert"] { color: var(--gap) }

.place { display: grid; grid-template-columns: 1fr auto auto auto; align-items: center; gap: 0.35rem; margin: 0.3rem 0 0 }
label { font-size: 0.86rem; font-weight: 400 }
button { width: 1.65rem; min-width: 0; height: 1.65rem; min-height: 0; padding: 0 }
.unit { font-size: 0.78rem; color: var(--muted-foreground) }

@media screen and (max-width: 800px) { button { width: 2rem; height: 2rem } }
