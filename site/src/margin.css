.margin {
  display: grid;
  grid-template-columns: minmax(0, 1fr) minmax(0, 2.1fr) minmax(0, 1.1fr);
  gap: 1.5rem;
}

.side {
  display: grid;
  grid-template-columns: minmax(0, 1fr);
  gap: 1.4rem;
  align-content: start;
  padding-top: 0.5rem;
}

.waters { min-width: 0 }
.waters :global([role="tablist"]) {
  flex-wrap: wrap;
  justify-content: space-between;
  gap: 0;
  margin: 0;
  border: 0;
}
.waters :global([role="tab"]) { padding-inline: 0.15rem; white-space: nowrap }
.plot { margin: 0; padding: 0 }
.won, .cup { display: inline-flex; margin-left: -0.25rem; color: var(--home) }
:is(.won, .cup) :global(svg) { width: 0.8rem; height: 0.8rem; fill: currentColor }
.cup { color: #8a6100 }
.cup :global(svg) { fill: var(--highlighter) }

.key {
  margin: 0;
  padding: 0;
  list-style: none;
  font-size: 0.9rem;
  font-style: italic;
  color: var(--pencil);
}
.key li { display: flex; align-items: center; gap: 0.5rem; margin: 0 }
.key li::before { content: ""; flex: none; width: 1.8rem }
.dots::before { border-top: 3px dotted var(--pull) }
.pen::before { border-top: 2px solid var(--ink) }
.lead::before { border-top: 1px solid var(--pencil) }
.rival::before { height: 0.8rem; border: 2px solid var(--rival); border-radius: 0 50% 50% 0; background: #fdeefa }

/* The chart ends with the window, and the notes and the log run on below it. */
@media (width > 1180px) {
  .margin { flex: 1; min-height: 0; grid-template-rows: minmax(0, 1fr) }
  .side { align-self: start; padding-bottom: 0.9rem }
  .waters { display: grid; grid-template: min-content minmax(12rem, 44rem) / minmax(0, 1fr) }
}

@media (860px < width <= 1180px) {
  /* Flags and cups can take the tabs onto a second row, which comes out of the chart's height. */
  .waters {
    display: grid;
    grid-template: min-content minmax(0, 1fr) / minmax(0, 1fr);
    height: calc(clamp(12rem, 100dvh - 11vw - 15.8rem, 44rem) + 2.5rem);
  }
  .margin { grid-template-columns: minmax(0, 1fr) minmax(0, 2.1fr) }
  .side:last-child { grid-column: 1 / -1; grid-template-columns: subgrid; align-items: start }
  .key { order: -1 }
}

@media (max-width: 860px) {
  .margin {
    position: sticky;
    top: 4.1rem;
    align-self: start;
    grid-template-columns: minmax(0, 1fr);
    gap: 0.3rem;
    max-height: calc(100dvh - 4.3rem);
    overflow-y: auto;
  }
  .waters { order: -1 }
  .waters :global([role="tablist"]) {
    display: grid;
    grid-template-columns: repeat(auto-fit, minmax(5rem, 1fr));
    margin-bottom: 0.3rem;
  }
  .waters :global([role="tab"]) { min-height: 2rem; padding: 0; font-size: 0.85rem }
  .plot { height: min(62vw + 2rem, 55dvh) }

  /* A tab has room for one icon here, and a cup says all that the flag would. */
  .won:has(+ .cup) { display: none }
}
