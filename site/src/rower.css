.figure { display: block; width: 100%; height: 100%; overflow: visible; pointer-events: none }

.shoulders { fill: var(--stroke); stroke: #2b211c; stroke-width: 0.5 }
.hair { fill: #201815 }
.face { fill: #6d3f22 }
.knees { stroke: #f1e7cf; stroke-width: 4; stroke-linecap: round }
.arms {
  fill: none;
  stroke: #6d3f22;
  stroke-width: 2.2;
  stroke-linecap: round;
  stroke-linejoin: round;
}
.shaft { stroke: #2b211c; stroke-width: 1.3; stroke-linecap: round }
.blade { fill: #c8924d; stroke: #2b211c; stroke-width: 0.7 }

/* A resting paddle lies along the gunwale, and the others reach out toward their marks. */
.paddle { transform-origin: -5px -6px; transition: transform 150ms }
.is-rest .paddle { transform: translateY(-4px) rotate(62deg) scale(0.72) }
.is-dip .paddle { transform: rotate(6deg) scale(0.95) }
.is-pull .paddle { transform: rotate(6deg) scale(1.18) }
.is-shout .paddle { transform: rotate(6deg) scale(1.08) }

.mark { fill: none; stroke: var(--stroke); stroke-width: 1.4 }
.solid { fill: var(--stroke); stroke: none }
.still { fill: #9a9484; stroke: none }
.swirl { stroke: var(--paper); stroke-width: 1.1; stroke-linecap: round }

/* In a race the marks come closer, so that the gauges fit without the boat growing. */
.wake { transform: translateY(-53px) }
.racing .wake { transform: translateY(-46px) scale(0.86) }
.racing .paddle { scale: 0.72 }
.gauge rect { fill: #fffdf5 }
.gauge path { fill: #a9d6df }
.gauge text { fill: var(--ink); font-size: 13px; text-anchor: middle; dominant-baseline: central }

/* A winded stroke is crossed out, but what's written still shows. */
.winded .mark { opacity: 0.4 }
.winded .paddle { transform: rotate(6deg) scale(0.95) }
.struck { stroke: #201815; stroke-width: 2.2; stroke-linecap: round }

/* boat.css flips the left side, and stands the boat upright on a narrow screen. */
:global(.left) .gauge text { scale: 1 -1 }
@media (max-width: 860px) {
  .gauge text { transform: rotate(-90deg) }
}

.heard-dip { --sweep: 22deg; --spread: 1.3 }
.heard-pull { --sweep: 48deg; --spread: 2.3 }
.heard-shout { --sweep: 66deg; --spread: 2.4 }
.figure:not(.heard-rest) .paddle { animation: sweep 520ms ease-out }
.figure:not(.heard-rest) .body { animation: lean 520ms ease-out }
.figure:not(.heard-rest) .mark { animation: swell 300ms ease-out }

.splash {
  fill: none;
  stroke: var(--stroke);
  animation: spread 560ms cubic-bezier(0.2, 0.6, 0.5, 1) forwards;
}
.ripple { fill: var(--stroke); fill-opacity: 0.25; stroke-width: 0.8 }
.spray { stroke-width: 2; stroke-linecap: round; stroke-dasharray: 0 1 }
.splash.is-shout .spray { stroke-width: 5; stroke-linecap: butt; stroke-dasharray: 0.12 0.88 }

@keyframes sweep {
  0% { transform: rotate(-18deg) scale(1.15) }
  40% { transform: rotate(var(--sweep)) scale(1.1) }
}
@keyframes lean {
  0% { transform: translateX(-4px) rotate(-18deg) }
  40% { transform: translateX(2px) rotate(16deg) }
}
@keyframes swell { from { transform: scale(1.5) } }
@keyframes spread {
  55% { opacity: 0.6 }
  to { transform: translateX(10px) scale(var(--spread)); opacity: 0 }
}

/* With less motion, a stroke is still seen, as a ring that stays for a few steps. */
@media (prefers-reduced-motion: reduce) {
  .figure * { animation: none !important }
}
