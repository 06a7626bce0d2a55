p { margin: 0 0 10px }

figure { display: flex; gap: 8px; align-items: center; justify-content: center; margin: 14px 0 }
figure div { flex: 0 1 68px }

figcaption { flex: none; margin-left: 12px; font: 1.05rem / 1.6 var(--font-heading); color: var(--ivory) }
b { letter-spacing: 0.08em; color: var(--tone) }

ul { margin: 0; padding-left: 1.2em }
h3 { margin: 16px 0 4px; font: 600 1.05rem var(--font-heading) }
