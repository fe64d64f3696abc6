.controls { position: sticky; top: 0; max-height: 100dvh; display: flex; flex-direction: column }
.groups { overflow-y: auto; scrollbar-width: thin; margin-left: -0.4rem; padding: 0 1rem 1.5rem 0.4rem; display: grid; gap: 1.1rem }
.drawer { display: none }

h2 {
  margin: 0 0 0.3rem;
  font: 600 0.72rem var(--font-sans);
  letter-spacing: 0.12em;
  text-transform: uppercase;
  color: var(--light);
}

.field { display: grid; grid-template-columns: 1fr auto; align-items: center; margin-top: 0.2rem }
.field label { font-size: 0.86rem; font-weight: 400 }
.entry { display: flex; align-items: center; gap: 0.35rem }
.unit { width: 1.2rem; font-size: 0.78rem; color: var(--muted-foreground) }
.field p { grid-column: 1 / -1; margin: 0 0 0.4rem; font-size: 0.8rem; color: var(--gap) }

.slider { grid-column: 1 / -1; width: 100%; min-height: 0; height: 1.3rem; margin: 0 }

@media screen and (max-width: 800px) {
  .controls {
    position: fixed;
    inset: auto 0 0;
    z-index: 2;
    max-height: 46dvh;
    padding: 0.5rem 1rem;
    border-top: 1px solid var(--rule);
    background: var(--panel);
  }

  .drawer { display: flex; flex: none; width: 100% }
  .groups { margin-top: 0.8rem; padding-right: 0.4rem }
  .controls:not(.open) .groups { display: none }
  .slider { height: 2rem }
}

@media print { .controls { display: none } }
