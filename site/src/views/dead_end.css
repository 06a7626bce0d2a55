main {
  display: grid;
  gap: 14px;
  place-content: center;
  justify-items: center;
  min-height: 100dvh;
  padding: 16px;
  text-align: center;
  color: var(--ivory);
  background: none;
}

.missing { width: 110px; color: var(--gold) }

h1, p { margin: 0 }
p { color: var(--faded) }
