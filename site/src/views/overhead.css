.wings { fill: #17141a }
.stage { stroke: #6a5560 }
.light { mix-blend-mode: screen }
.oval { fill: var(--light); fill-opacity: 0.45; stroke: var(--light); stroke-opacity: 0.7 }
.patch { fill: none; stroke: var(--face); stroke-opacity: 0.75; stroke-width: 1.3 }
.shadow { fill: #2c2470; fill-opacity: 0.75 }
.actors-line { stroke: #fff; stroke-opacity: 0.8; stroke-dasharray: 7 4 }
.aim { fill: var(--glow) }
.shoulders { fill: #1d7f96; stroke: #0d0d15 }
.head { fill: var(--face); stroke: #0d0d15 }
.place { fill: var(--place); fill-opacity: 0.35; stroke: var(--place); stroke-width: 1.5 }
.place.unused { fill: none; stroke: #c9c9d8; stroke-dasharray: 3 2.65 }
