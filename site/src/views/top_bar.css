header { display: flex; gap: 8px; align-items: center; justify-content: space-between; padding: 8px 16px }

h1 { margin: 0; font: 600 clamp(0.95rem, 3vw, 1.2rem) / 1.15 var(--font-heading); color: var(--gold) }

nav { display: flex; gap: 2px }
nav button { padding-inline: 10px; background: none }
nav button:hover { background: #e0b86a22 }

h3 { margin: 0 0 10px; font: 600 1.05rem var(--font-heading) }
hr { margin-block: 16px }
