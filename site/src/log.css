.log { display: grid; grid-template-columns: minmax(0, 1fr); gap: 0.3rem }
header { display: flex; align-items: start; justify-content: space-between; height: 1.8rem }
p { margin: 0; line-height: 1.3; color: var(--pencil) }

.home { font-weight: bold; color: var(--home) }
mark { padding: 0 0.25rem; background: rgb(247 207 61 / 0.5); color: inherit }
small { display: block; font-style: italic; line-height: 1; color: var(--pencil) }

.log :global(:is(div, table, thead, tr, th, td)) { background: none }
.log :global(:is(th, td)) { height: 2.2rem; padding: 0 0.3rem; border-color: rgb(29 42 82 / 0.2) }
.log :global(th button) { border: 0; background: none }
.log :global(tbody tr:hover) { background: rgb(29 42 82 / 0.06) }
