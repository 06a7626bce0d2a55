.words { display: grid; grid-template-columns: 1fr 1fr; gap: 12px }
.letters { min-width: 0; letter-spacing: 0.1em; text-transform: uppercase }

/* The box has a line to itself, above the decoy's letters and the button. */
.with-letters { display: grid; grid-template-columns: minmax(0, 12rem) auto; align-items: end; gap: 12px }
.with-letters > :first-child { grid-column: 1 / -1; justify-self: start }

.gift { --gap: 10px; padding: 12px; border: 1px solid #8fdcc055; border-radius: 8px }
.gift p { margin: 0 }
