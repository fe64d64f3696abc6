.floor { fill: none; stroke: #55556a; stroke-width: 1.5 }
.stand { fill: none; stroke: #9a9aae; stroke-width: 2.5; stroke-linecap: round; stroke-linejoin: round }
.shadow { fill: #1b1650; fill-opacity: 0.8 }
.actor { fill: #1d7f96 }
.head, .picture .face-height { fill: var(--face) }
