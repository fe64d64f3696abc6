.remedies { display: flex; flex-wrap: wrap; align-items: center; gap: 0.35rem }
.remedies span { font-size: 0.8rem; color: var(--muted-foreground) }
