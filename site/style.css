@import "stet/look";

@palette { color: #e2b458; gray: warm }

:root {
  --font-heading: "Iowan Old Style", "Palatino Linotype", Palatino, Georgia, serif;
  --radius: 8px;

  --night: #17100d;
  --ink: #21150a;
  --lacquer: #8f2a1c;
  --ivory: #f4e9d4;
  --faded: #bba98e;

  /* Whatever has to do with the middle note is gold, and with the edge note, jade. */
  --gold: #f3cd79;
  --jade: #8fdcc0;
}

html { background: var(--night) }

body {
  color: var(--ivory);
  background: radial-gradient(ellipse 70% 60% at 50% 38%, #3b2418, #1e1410 62%, var(--night)) var(--night);
}

.middle { --tone: var(--gold) }
.edge { --tone: var(--jade) }

@media (prefers-reduced-motion: reduce) {
  *, ::before, ::after { animation: none !important; transition: none !important }
}
