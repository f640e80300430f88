.transport { display: flex; align-items: center; gap: 0.6rem }
.pace {
  width: 10.5rem;
  gap: 0;
  margin-right: 0.5rem;
  font-weight: normal;
  font-style: italic;
  white-space: nowrap;
}
.go { width: 7.5rem; height: 2.8rem; font-size: 1.2rem }

@media (max-width: 860px) {
  .transport {
    position: sticky;
    top: 0;
    z-index: 2;
    margin-inline: -0.5rem;
    padding: 0.4rem 0.5rem;
    border-block: 1px solid rgb(29 42 82 / 0.2);
    background: var(--paper);
  }
  .pace { flex: 1; min-width: 0; margin: 0; font-size: 0.8rem }
  .go { width: 6rem; font-size: 1.05rem }
}
