.panel { width: min(38rem, 100vw - 16px); max-width: none; text-align: start; border: 1px solid #e0b86a44; color: var(--ivory); background: #221712 }

header { display: flex; align-items: center; justify-content: space-between }
h2 { margin: 0; font: 600 1.4rem var(--font-heading); color: var(--gold) }
