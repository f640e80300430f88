.modes { display: flex; border: 1px solid rgb(29 42 82 / 0.5); border-radius: var(--radius) }
.modes button { flex: 1; border-radius: 0 }
.modes [aria-pressed="true"] { text-decoration: underline; text-underline-offset: 0.25em }

.transport { display: flex; align-items: center; gap: 0.6rem }
.pace {
  width: 10.5rem;
  gap: 0;
  margin-right: 0.5rem;
  font-weight: normal;
  font-style: italic;
  white-space: nowrap;
}
.go { width: 7.5rem; height: 2.8rem; font-size: 1.2rem }

/* The header has to keep to one row, or it would push the chart below the fold. */
@media (860px < width <= 1000px) {
  .modes { flex-direction: column; margin-inline: -1.6rem }
  .modes button { height: auto; min-height: 1.9rem; padding-inline: 0.5rem }
}

@media (max-width: 860px) {
  .transport {
    position: sticky;
    top: 0;
    z-index: 2;
    margin-inline: -0.5rem;
    padding: 0.4rem 0.5rem;
    border-block: 1px solid rgb(29 42 82 / 0.2);
    background: var(--paper);
  }
  .pace { flex: 1; min-width: 0; margin: 0; font-size: 0.8rem }
  .go { width: 6rem; font-size: 1.05rem }
}
