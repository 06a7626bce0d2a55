@import "stet/look";

@palette { color: #e2b458; gray: warm }

:root {
  --font-heading: "Iowan Old Style", "Palatino Linotype", Palatino, Georgia, serif;
  --radius: 8px;

  --night: #17100d;
  --ink: #21150a;
  --lacquer: #8f2a1c;
  --ivory: #f4e9d4;
  --faded: #bba98e;

  /* Whatever has to do with the middle note is gold, and with the edge note, jade. */
  --gold: #f3cd79;
  --jade: #8fdcc0;
}

html { background: var(--night) }

body {
  color: var(--ivory);
  background: radial-gradient(ellipse 70% 60% at 50% 38%, #3b2418, #1e1410 62%, var(--night)) var(--night);
}

.middle { --tone: var(--gold) }
.edge { --tone: var(--jade) }

@media (prefers-reduced-motion: reduce) {
  *, ::before, ::after { animation: none !important; transition: none !important }
}

@media (forced-colors: active) {
  /* The look exempts what's pressed or current from the theme, which lets the page's colors through. */
  [aria-pressed="true"]:not(.segmented *), [aria-current] {
    forced-color-adjust: auto !important;
    color: ButtonText !important;
    background: ButtonFace !important;
  }

  [aria-current] { border-width: 3px !important }

  /* The theme doesn't change an icon's own color, and has one for what's disabled. */
  svg { color: inherit !important }
  :disabled, [aria-disabled="true"] { color: GrayText !important; opacity: 1 !important }
}
