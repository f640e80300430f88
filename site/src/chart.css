.chart { height: 100%; min-height: 0; overflow: hidden; border: 1.5px solid var(--ink) }
svg { display: block; width: 100%; height: 100%; overflow: visible }
path { fill: none; stroke-linecap: round; stroke-linejoin: round }
.world { transition: transform 450ms ease-out }

.bank { stroke: #4e8382 }
.water { stroke: #cfe6e1 }
.lake { fill: rgb(140 200 205 / 0.33) }
.start { stroke: #4e8382; stroke-width: 3 }
.finish path { stroke: var(--shout); stroke-width: 7; stroke-dasharray: 12 8; stroke-linecap: butt }
.finish circle { fill: var(--highlighter); stroke: var(--shout); stroke-width: 4 }

.forecast path, .ink path { vector-effect: non-scaling-stroke }
.forecast path { stroke: var(--pull); stroke-width: 2.4; stroke-dasharray: 0 6 }
.forecast .after { opacity: 0.3 }
.forecast .cross { stroke: var(--shout); stroke-width: 1.6; stroke-dasharray: none }
.ink .line { stroke: var(--ink); stroke-width: 2.2 }
.ink .ticks { stroke: var(--stroke); stroke-width: 1.5 }
.ink .cross { stroke: var(--shout); stroke-width: 3.5 }

.little-boat { transition-property: translate, rotate; transition-timing-function: linear }
.little-boat path { fill: #2b211c; stroke: var(--paper); stroke-width: 4; paint-order: stroke }
.little-boat .benches { stroke: #e3b341; stroke-width: 8; stroke-dasharray: 3 3; stroke-linecap: butt }
.little-boat circle { fill: #e3b341 }

@media (prefers-reduced-motion: reduce) {
  .world { transition: none }
}
