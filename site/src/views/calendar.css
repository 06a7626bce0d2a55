.summary, .months { display: flex; gap: 12px; align-items: center; justify-content: space-between }
.summary p { margin: 0; color: var(--faded) }

dl { display: flex; gap: 24px; margin: 0; text-align: center }
dt { font-size: 0.72rem; letter-spacing: 0.08em; text-transform: uppercase; color: var(--faded) }
dd { margin: 0; font: 600 1.6rem / 1.2 var(--font-heading); color: var(--gold) }

.months { margin-block: 12px 4px }
h3 { margin: 0; font: 600 1.05rem var(--font-heading) }
[aria-disabled="true"] { opacity: 0.3 }

/* Every month has room for six weeks, so the buttons above stay still as it's turned. */
.days {
  display: grid;
  grid-template: auto repeat(6, minmax(56px, auto)) / repeat(7, minmax(0, 1fr));
  gap: 4px;
  text-align: center;
  outline: none;
}

small { font-size: 0.72rem; color: var(--faded) }

.day {
  grid-column: var(--weekday);
  display: grid;
  align-content: start;
  justify-items: center;
  padding-top: 3px;
  border: 1px solid #e0b86a33;
  border-radius: 8px;
  font-size: 0.72rem;
  line-height: 1.3;
  text-decoration: none;
  color: var(--ivory);
}

b { font: 600 1rem / 1.2 var(--font-heading) }

.closed { border-color: #0000; color: #8a7458 }
a.day.on-time { background: #8f2a1c99 }
a.day.late { border-style: dashed; border-color: #e0b86a77 }
a.day:hover { background: #e0b86a22 }
a.day[aria-current] { border-color: var(--gold); box-shadow: 0 0 0 1px var(--gold) }
.today b { padding-inline: 5px; border-radius: 6px; color: var(--ink); background: var(--gold) }

.marks, .star { display: flex; gap: 2px }
.marks :global(svg), .legend :global(svg) { width: 13px; height: 13px }
.on-time :global(svg) { color: var(--jade) }
.star :global(svg) { color: var(--gold); fill: currentColor }

.legend { display: flex; gap: 16px; justify-content: center; margin: 12px 0 0; padding: 0; font-size: 0.8rem; color: var(--faded) }
.legend li { display: flex; gap: 4px; align-items: center; margin: 0 }
