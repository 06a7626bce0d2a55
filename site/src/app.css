.app { display: grid; grid-template: auto 1fr / minmax(0, 1fr); min-height: 100dvh; color: var(--ivory); background: none }
