.berth { padding: 0.3rem 0 1.1rem }

/* The woodwork is drawn 1280 by 140, and has room for 48 benches of 21 from x = 136. */
.boat { position: relative; aspect-ratio: 1280 / 140; user-select: none; -webkit-user-select: none }
.boat { transition: rotate linear }
.crew { position: absolute; inset: 0 10.625%; display: flex }
.bench { position: relative; flex: 1; min-width: 0; display: grid; grid-template: 50% 50% / 100% }

.rower { display: block; min-height: 0; padding: 0; border-radius: 10px; cursor: pointer }
.rower.left { scale: 1 -1 }
.rower:focus-visible { outline: 2px solid var(--ink); outline-offset: -1px }

@media (hover: hover) {
  .rower:hover { background: rgb(36 68 155 / 0.13) }
}

/* The blocks on the keel plank show where the thumps fall. */
.block {
  position: absolute;
  inset: 0;
  margin: auto;
  width: 30%;
  height: 3%;
  border-radius: 2px;
  background: #f3dfae;
  pointer-events: none;
}

.count {
  position: absolute;
  top: 100%;
  width: 100%;
  text-align: center;
  font-size: 0.75rem;
  color: var(--pencil);
}
.thump-heavy .block { width: 55%; height: 4.5%; background: var(--highlighter) }
.thump-heavy .count { font-weight: bold; color: var(--ink) }

.caption {
  position: absolute;
  left: 0;
  margin: 0;
  font-style: italic;
  line-height: 1.05;
  color: var(--pencil);
}
.caption strong { font-weight: normal; color: var(--ink) }
.caption.right { top: 1% }
.caption.left { bottom: 1% }
.caption.breath { left: 89.8%; font-size: 0.8rem; line-height: 0.8 }

/* On a smaller boat, a third line would run onto the prow. */
@media (max-width: 1300px) {
  .caption.high { margin-block: -0.55em; font-size: 0.8rem }
}

/* The pulse is a stripe of highlighter, which comes at once and fades behind itself. */
.bench { border-radius: 10px; transition: background-color 350ms }
.bench.pulse { background-color: rgb(247 207 61 / 0.6); transition: none }
.block { transition: scale 350ms }
.pulse .block { scale: 2.4; transition: none }

@media (prefers-reduced-motion: reduce) {
  .boat { rotate: none !important }
}

/* A quarter turn puts the bow at the top, and the crew's right on the reader's right. */
@media (max-width: 860px) {
  .berth {
    --span: calc(var(--beam) * 1280 / 140);
    position: relative;
    height: var(--span);
    padding: 0;
    overflow: clip;
  }
  .upright {
    position: absolute;
    left: 100%;
    width: var(--span);
    rotate: 90deg;
    transform-origin: 0 0;
  }
  .caption { rotate: -90deg; font-size: 0.8rem; text-align: center }
  .caption.right { top: 12% }
  .caption.left { bottom: 12% }
  .count, .caption.breath { display: none }
}
