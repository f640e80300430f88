.log { display: grid; grid-template-columns: minmax(0, 1fr); gap: 0.3rem }
header { display: flex; align-items: start; justify-content: space-between; height: 1.8rem }
p { margin: 0; line-height: 1.3; color: var(--pencil) }

.home { font-weight: bold; color: var(--home) }
mark { padding: 0 0.25rem; background: rgb(247 207 61 / 0.5); color: inherit }
small { display: block; font-style: italic; line-height: 1; color: var(--pencil) }
.link { color: var(--pull) }
.standing { font-style: normal; color: var(--ink) }

.numbered { display: flex; align-items: center; gap: 0.2rem }
[aria-pressed="false"] :global(svg) { rotate: 45deg; color: var(--pencil) }
[aria-pressed="true"] :global(svg) { fill: currentColor }

.log :global(.data-table) { margin: 0 }
.log :global(:is(div, table, thead, tr, th, td)) { background: none }
.log :global(:is(th, td)) { height: 2.2rem; padding: 0 0.3rem; border-color: rgb(29 42 82 / 0.2) }
.log :global(th button) { border: 0; background: none }
.log :global(tbody tr:hover) { background: rgb(29 42 82 / 0.06) }

/* The margin on a phone has no room for the arrows of the columns that aren't sorted. */
@media (max-width: 500px) {
  .log :global(:is(th, td)) { padding: 0 0.15rem; font-size: 0.85rem }
  .log :global(td) { white-space: normal }
  .log :global(th:not([aria-sort$="ending"]) svg) { display: none }
}
