.backdrop { fill: #12121f }
.boards { fill: #211715 }
.seam { stroke: #0d0909; stroke-opacity: 0.7 }
.glow { mix-blend-mode: screen }
.pool.on-wall { fill: #d9841f; fill-opacity: 0.65 }
.core { fill: #ffcf70; fill-opacity: 0.65 }
.wash { fill: #c98430; fill-opacity: 0.2 }
.pool.on-floor { fill: #d9841f; fill-opacity: 0.6 }
.shadow { fill: #000; fill-opacity: 0.9 }
.patch { fill: none; stroke: var(--face); stroke-opacity: 0.5 }
.unlit { fill: #1c2233; stroke: #4b5878; stroke-linejoin: round }
.lit-part { fill: #fff3d6 }
