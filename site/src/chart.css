.sheet { position: relative; isolation: isolate; height: 100%; min-height: 0; overflow: clip }
.chart {
  position: relative;
  height: 100%;
  min-height: 0;
  overflow: clip;
  border: 1.5px solid var(--ink);
}
svg { display: block; width: 100%; height: 100%; overflow: visible }
path { fill: none; stroke-linecap: round; stroke-linejoin: round }
.world { transition: transform 450ms ease-out }

.bank { stroke: #4e8382 }
.water { stroke: #cfe6e1 }
.lake { fill: rgb(140 200 205 / 0.33) }
.start { stroke: #4e8382; stroke-width: 3 }
.finish path { stroke: var(--shout); stroke-width: 7; stroke-dasharray: 12 8; stroke-linecap: butt }
.finish circle { fill: var(--highlighter); stroke: var(--shout) }

.forecast path, .ink path { vector-effect: non-scaling-stroke }
.forecast path { stroke: var(--pull); stroke-width: 2.4; stroke-dasharray: 0 6 }
.forecast .after { opacity: 0.3 }
.forecast .cross { stroke: var(--shout); stroke-width: 1.6; stroke-dasharray: none }
.ink .line { stroke: var(--ink); stroke-width: 2.2 }
.ink .ticks { stroke: var(--stroke); stroke-width: 1.5 }
.ink .cross { stroke: var(--shout); stroke-width: 3.5 }

.little-boat, .rival-boat { transition-property: translate, rotate; transition-timing-function: linear }
.little-boat path { fill: #2b211c; stroke: var(--paper); stroke-width: 4; paint-order: stroke }
.little-boat .benches {
  stroke: #e3b341;
  stroke-width: 8;
  stroke-dasharray: 3 3;
  stroke-linecap: butt;
}
.little-boat circle { fill: #e3b341 }
.rival-boat path { stroke: var(--rival); stroke-width: 5 }
.rival-boat path:first-child { fill: #fdeefa }

.pencil path { stroke: #77736b; stroke-width: 1.2; opacity: 0.8; vector-effect: non-scaling-stroke }
.pencil.pointed path { stroke: #2b2925; stroke-width: 3.5 }

.numbers { position: absolute; inset: 0; z-index: 1; color: var(--pencil); pointer-events: none }
.numbers g { transition: translate 450ms ease-out }
.numbers circle { fill: var(--paper) }
.numbers text {
  fill: currentColor;
  font-size: 42px;
  font-style: italic;
  text-anchor: middle;
  dominant-baseline: central;
}
.numbers .pointed { color: #2b2925; font-weight: bold }

/* This is how the picture under them moves when a zoom button is pressed. */
:global(.gliding) ~ .numbers { transition: scale 200ms ease-out, translate 200ms ease-out }

@media (prefers-reduced-motion: reduce) {
  .world, .numbers, .numbers g { transition: none !important }
}

.stamp {
  position: absolute;
  top: 1.2rem;
  right: 1rem;
  margin: 0;
  padding: 0.15rem 0.7rem;
  border: 4px double;
  border-radius: 4px;
  background: rgb(248 243 228 / 0.85);
  color: var(--shout);
  font-size: 1.2rem;
  font-weight: bold;
  letter-spacing: 0.08em;
  rotate: 7deg;
  pointer-events: none;
  animation: stamp 180ms ease-in;
}

.stamp.home { color: var(--home); font-size: 1.7rem; rotate: -7deg }
.stamp.lost { color: var(--rival) }
.stamp small { display: block; color: inherit; font-size: max(0.65em, 0.75rem); line-height: 1.2; text-align: center }
@keyframes stamp { from { scale: 2; opacity: 0 } }

.strayed {
  position: absolute;
  bottom: 0;
  left: 0;
  max-width: 60%;
  margin: 0;
  padding: 0.2rem 0.5rem;
  background: rgb(248 243 228 / 0.9);
  font-size: 0.88rem;
  font-style: italic;
  line-height: 1.2;
}

/* A phone's chart has no corner that's free of every finish and number, so the stamp goes above it.
   Its place is kept, so that nothing jumps when it comes. */
@media (max-width: 860px) {
  .sheet { display: grid; grid-template: minmax(2rem, auto) minmax(0, 1fr) / minmax(0, 1fr) }
  .chart { grid-row: 2 }
  .stamp, .stamp.home {
    position: static;
    place-self: center;
    margin: 0.1rem 0.1rem 0.3rem;
    padding: 0 0.3rem;
    font-size: 0.9rem;
    line-height: 1.2;
    letter-spacing: 0;
    text-align: center;
    rotate: -1deg;
  }
  .stamp small { display: inline-block }
}

@media (max-width: 500px) {
  .strayed { max-width: 70%; padding: 0.1rem 0.3rem; font-size: 0.7rem }

  /* The zoom's buttons would cover the start line, and a pinch does their job. */
  .chart :global(button) { display: none }
}
