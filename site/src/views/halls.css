.tally { margin: 0; color: var(--faded) }

section { margin-top: 16px }
h3 { margin: 0 0 8px; font: 600 1.05rem var(--font-heading) }
h3 small { margin-left: 0.75em; font: 0.8rem var(--font-sans); color: var(--faded) }

.racks { display: grid; grid-template-columns: repeat(6, 1fr); gap: 8px }

.level {
  display: grid;
  justify-items: center;
  padding: 7px 2px;
  border: 1px solid #e0b86a33;
  border-radius: 8px;
  font-size: 0.72rem;
  line-height: 1.3;
  letter-spacing: 0.08em;
  text-decoration: none;
  text-transform: uppercase;
  color: var(--faded);
}

.level:hover { background: #e0b86a22 }
.level[aria-current] { border-color: var(--gold); box-shadow: 0 0 0 1px var(--gold) }

.solved { background: #8f2a1c55 }
.solved span { color: var(--tone, var(--ivory)) }

.count { display: flex; gap: 3px; align-items: center; font: 600 1.15rem var(--font-heading); color: var(--ivory) }
.count :global(svg) { width: 0.75em; height: 0.75em; color: var(--gold); fill: currentColor }

@media (max-width: 560px) {
  .racks { grid-template-columns: repeat(3, 1fr) }
}
