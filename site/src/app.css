.app { display: grid; grid-template: auto 1fr / minmax(0, 1fr); min-height: 100dvh; color: var(--ivory); background: none }

header { display: flex; gap: 8px; align-items: center; justify-content: space-between; padding: 8px 16px }

h1 { margin: 0; font: 600 clamp(0.95rem, 3vw, 1.2rem) / 1.15 var(--font-heading); color: var(--gold) }
