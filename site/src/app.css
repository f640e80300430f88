main {
  display: grid;
  grid-template-columns: minmax(0, 1fr);
  gap: 0.6rem;
  max-width: 1700px;
  margin: auto;
  padding: 0.9rem 1.5rem;
}

header {
  display: flex;
  flex-wrap: wrap;
  align-items: center;
  justify-content: space-between;
  gap: 0.6rem 2rem;
}
hgroup { flex: 1 1 20rem }
h1 {
  margin: 0;
  font-size: 1.9rem;
  font-style: italic;
  font-weight: normal;
  letter-spacing: 0;
  line-height: 1.1;
}
header p { margin: 0; color: var(--pencil) }

/* In their usual corner, a toast that asks for an unpinning would cover the pins. */
main :global(.toasts) { --toasts-inset: auto auto 1rem 1rem }

/* In a wide window, the margin gets whatever height is left. */
@media (width > 1180px) {
  main { display: flex; flex-direction: column; height: 100dvh }
}

/* On a narrow screen the boat runs down the page, and the margin stays in view beside it. */
@media (max-width: 860px) {
  main {
    --beam: clamp(130px, 38vw, 200px);
    grid-template-columns: var(--beam) minmax(0, 1fr);
    padding: 0.7rem 0.5rem;
  }
  main > :global(*), header > :global(*) { grid-column: 1 / -1 }
  main > :global(.berth) { grid-column: 1; order: 1 }
  main > :global(.margin) { grid-column: 2; order: 1 }
  header { display: contents }

  /* The transport stays at the top, so whatever is scrolled to has to stop below it. */
  main :global(:not(.transport *)) { scroll-margin-top: 4.3rem }
}
