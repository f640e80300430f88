main { display: grid; gap: 0.6rem; max-width: 1700px; margin: auto; padding: 0.9rem 1.5rem }

header { display: flex; flex-wrap: wrap; align-items: center; justify-content: space-between; gap: 0.6rem 2rem }
h1 { margin: 0; font-size: 1.9rem; font-style: italic; font-weight: normal; letter-spacing: 0; line-height: 1.1 }
header p { margin: 0; color: var(--pencil) }
