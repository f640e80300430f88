@import "stet/look";

@palette { color: #24449b; gray: warm }

:root {
  color-scheme: only light;
  --paper: #f8f3e4;
  --ink: #1d2a52;
  --pencil: #66625a;
  --highlighter: #f7cf3d;
  --home: #26703a;
  --rival: #9c3590;
  --rest: #d9c7a3;
  --dip: #12868c;
  --pull: #24449b;
  --shout: #c43d25;

  --background: var(--paper);
  --card: var(--paper);
  --popover: var(--paper);
  --foreground: var(--ink);
  --radius: 3px;
  --font-size: 15px;
  --font-sans: "Iowan Old Style", "Palatino Linotype", Palatino, "Liberation Serif", Georgia, serif;
  --font-heading: var(--font-sans);
}

/* Squared paper, with a heavier line at every fifth square. */
html {
  --fine: rgb(70 140 150 / 0.085);
  --heavy: rgb(70 140 150 / 0.14);
  background:
    linear-gradient(var(--heavy) 1px, transparent 0) 0 0 / 70px 70px,
    linear-gradient(90deg, var(--heavy) 1px, transparent 0) 0 0 / 70px 70px,
    linear-gradient(var(--fine) 1px, transparent 0) 0 0 / 14px 14px,
    linear-gradient(90deg, var(--fine) 1px, transparent 0) 0 0 / 14px 14px,
    var(--paper);
}
body { color: var(--ink); background: none }

/* A stroke has one color, wherever it's drawn. */
.is-rest { --stroke: var(--rest) }
.is-dip { --stroke: var(--dip) }
.is-pull { --stroke: var(--pull) }
.is-shout { --stroke: var(--shout) }

/* Controls are ruled in ink, and the chosen one is picked out with a highlighter. A button with pale
   words keeps its own dark background. */
button:not(.primary, .danger, .ghost, .plain, .link, [role="tab"], :where(#notices *)), select {
  border: 1px solid rgb(29 42 82 / 0.5);
  background-color: var(--paper);
  box-shadow: none;

  &:hover:enabled { background-color: #fffdf5 }
}

button[aria-pressed="true"] { background: rgb(247 207 61 / 0.5); color: var(--ink) }

h2 { margin: 0; font-size: 1.25rem; font-style: italic; font-weight: normal; letter-spacing: 0 }
