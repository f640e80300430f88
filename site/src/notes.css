section { display: grid; gap: 0.4rem; align-content: start }
p { margin: 0; line-height: 1.3 }
.aside { font-size: 0.9rem; font-style: italic; color: var(--pencil) }

/* It keeps its height as its words change, so that nothing below it jumps. */
.outlook {
  min-height: 5.3rem;
  padding-left: 0.7rem;
  border-left: 3px solid var(--tone, var(--pencil));
  align-content: center;
}
.outlook strong { color: var(--tone) }
.home { --tone: var(--home) }
.lost { --tone: var(--rival) }
.aground { --tone: #b0341e }

.rival {
  display: grid;
  justify-items: start;
  gap: 0.3rem;
  padding-left: 0.7rem;
  border-left: 3px solid var(--rival);
}

.shelf { display: grid; grid-template-columns: repeat(3, minmax(0, 1fr)) }
.shelf button {
  display: grid;
  justify-items: center;
  gap: 0;
  height: auto;
  padding: 0.2rem 0;
  font-size: 0.88rem;
  font-weight: normal;
}
.shelf svg { width: 3rem; height: 3rem }
.shelf path { fill: none; stroke: var(--ink); stroke-width: 1.4; vector-effect: non-scaling-stroke }

@media (max-width: 500px) {
  .shelf { grid-template-columns: repeat(2, minmax(0, 1fr)) }
}
