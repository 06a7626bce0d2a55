.words { display: grid; grid-template-columns: 1fr 1fr; gap: 12px }
.words input { min-width: 0; letter-spacing: 0.1em; text-transform: uppercase }

.gift { --gap: 10px; padding: 12px; border: 1px solid #8fdcc055; border-radius: 8px }
.gift p { margin: 0 }
