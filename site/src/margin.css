.margin { display: grid; grid-template-columns: minmax(0, 1fr) minmax(0, 2.1fr) minmax(0, 1.1fr); gap: 1.5rem }

.waters { grid-column: 2; min-width: 0 }
.waters :global([role="tablist"]) { justify-content: space-between; gap: 0; margin: 0; border: 0 }
.waters :global([role="tab"]) { padding-inline: 0.35rem; white-space: nowrap }
.plot { height: clamp(22rem, 100dvh - 25rem, 44rem); margin: 0; padding: 0 }
