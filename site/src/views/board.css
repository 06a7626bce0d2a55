.app {
  display: grid;
  grid-template: auto 1fr / minmax(0, 1fr);
  min-height: 100dvh;
  color: var(--ivory);
  background: none;

  /* A ripple or a dragged bell may reach past the window's edge, and mustn't make the page scroll. */
  overflow: clip;
}

main {
  container-type: inline-size;
  display: grid;
  grid-template-columns: minmax(0, 1fr);
  gap: 14px;
  align-content: center;
  padding: 0 8px 14px;
}

hgroup { text-align: center; overflow-wrap: anywhere }

.heading {
  margin: 0 0 2px;
  font-size: 0.75rem;
  letter-spacing: 0.14em;
  text-transform: uppercase;
  color: var(--faded);
}

h2 { font: italic 400 clamp(1.3rem, 4.5vw, 1.9rem) / 1.2 var(--font-heading); text-wrap: balance }

footer { display: grid; gap: 10px; justify-items: center; text-align: center }
footer .row { justify-content: center }

.status-line { margin: 0; font: 1.2rem / 1.3 var(--font-heading) }
.advice { margin: 2px 0 0; color: var(--faded) }

/* The advice may take two lines here, and the stage shouldn't jump when it does. */
@container (max-width: 560px) {
  .status-line { font-size: 1.05rem }
  .advice { min-height: 2lh }

  /* A daily rack has four buttons, which share one line if they go without their icons. */
  .daily .row > :global(button > svg) { display: none }
}

.finds { display: flex; flex-wrap: wrap; gap: 6px; justify-content: center; min-height: 22px; margin: 0; padding: 0; list-style: none }

.finds li {
  margin: 0;
  padding: 0 10px;
  border: 1px solid #e0b86a55;
  border-radius: 11px;
  font-size: 0.72rem;
  line-height: 20px;
  letter-spacing: 0.08em;
  color: var(--gold);
}

.finds .unfound { border-style: dashed; color: var(--faded) }
