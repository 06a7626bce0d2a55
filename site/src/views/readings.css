.reading {
  display: grid;
  grid-template: "name tiles verdict" / 6.5rem auto 6.5rem;
  align-items: center;
  color: var(--tone);
}

.name { grid-area: name; justify-self: start; margin-left: 0.5rem; font-weight: 600; color: inherit }
.name:disabled { opacity: 0.8 }

.tiles { grid-area: tiles; display: flex }

.tile {
  display: grid;
  place-items: center;
  width: calc(var(--slot) - 8px);
  height: 40px;
  margin-inline: 4px;
  padding: 0;
  border-radius: 6px;
  color: inherit;
  font: 700 1.6rem / 1 var(--font-heading);
  background: color-mix(in srgb, var(--tone) 9%, transparent);
  transition: background 250ms, color 250ms, box-shadow 400ms;
}

.word .tile { color: var(--ink); background: var(--tone) }
.tile.sounding { color: var(--ink); background: #fffaf0; box-shadow: 0 0 18px var(--tone); transition-duration: 40ms }

.verdict {
  grid-area: verdict;
  display: flex;
  gap: 0.25rem;
  align-items: center;
  justify-self: end;
  margin-right: 0.9rem;
  font-size: 0.875rem;
  color: var(--faded);
}

.word .verdict { color: var(--tone) }

/* There's no room beside the letters, so the name and the verdict go above them. */
@container (max-width: 860px) {
  .reading {
    grid-template: "name verdict" 2rem "tiles tiles" / 1fr 1fr;
    padding-inline: calc(var(--slot) * 0.34);
  }

  .name { margin-left: 0 }
  .verdict { margin-right: 4px }
}
