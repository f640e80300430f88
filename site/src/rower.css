.figure { display: block; width: 100%; height: 100%; overflow: visible; pointer-events: none }

.shoulders { fill: var(--stroke); stroke: #2b211c; stroke-width: 0.5 }
.hair { fill: #201815 }
.face { fill: #6d3f22 }
.knees { stroke: #f1e7cf; stroke-width: 4; stroke-linecap: round }
.arms { fill: none; stroke: #6d3f22; stroke-width: 2.2; stroke-linecap: round; stroke-linejoin: round }
.shaft { stroke: #2b211c; stroke-width: 1.3; stroke-linecap: round }
.blade { fill: #c8924d; stroke: #2b211c; stroke-width: 0.7 }

/* A resting paddle lies along the gunwale, and the others reach out toward their marks. */
.paddle { transform-origin: -5px -6px; transition: transform 150ms }
.is-rest .paddle { transform: translateY(-4px) rotate(62deg) scale(0.72) }
.is-dip .paddle { transform: rotate(6deg) scale(0.95) }
.is-pull .paddle { transform: rotate(6deg) scale(1.18) }
.is-shout .paddle { transform: rotate(6deg) scale(1.08) }

.mark { fill: none; stroke: var(--stroke); stroke-width: 1.4 }
.solid { fill: var(--stroke); stroke: none }
.still { fill: #9a9484; stroke: none }
.swirl { stroke: var(--paper); stroke-width: 1.1; stroke-linecap: round }
