.reading {
  display: grid;
  grid-template: "name tiles verdict" / 6.5rem auto 6.5rem;
  align-items: center;
  color: var(--tone);
}

.name { grid-area: name; justify-self: start; margin-left: 0.75rem; font-weight: 600 }

.tiles { grid-area: tiles; display: flex }

.tile {
  display: grid;
  place-items: center;
  width: calc(var(--slot) - 8px);
  height: 40px;
  margin-inline: 4px;
  padding: 0;
  border-radius: 6px;
  color: inherit;
  font: 700 1.6rem / 1 var(--font-heading);
  background: color-mix(in srgb, var(--tone) 9%, transparent);
  transition: background 250ms, color 250ms;
}

.word .tile { color: #21150a; background: var(--tone) }

.verdict {
  grid-area: verdict;
  display: flex;
  gap: 0.25rem;
  align-items: center;
  justify-self: end;
  margin-right: 0.9rem;
  font-size: 0.875rem;
  color: var(--faded);
}

.word .verdict { color: var(--tone) }

/* There's no room beside the letters, so the name and the verdict go above them. */
@container (max-width: 860px) {
  .reading {
    grid-template: "name verdict" 1.9rem "tiles tiles" / 1fr 1fr;
    padding-inline: calc(var(--slot) * 0.34);
  }

  .name { margin-left: 4px }
  .verdict { margin-right: 4px }
}
