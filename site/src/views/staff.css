.staff {
  --head: clamp(22px, var(--slot) * 0.24, 32px);

  display: grid;
  grid-template: minmax(0, 1fr) auto / minmax(0, 1fr);
  height: 100%;
  padding: 8px calc(var(--slot) * 0.1) 6px;
  animation: appear 700ms 250ms backwards;
}

.beside-decoy { margin-right: calc(var(--slot) * var(--decoy-room)) }

@keyframes appear {
  from { opacity: 0 }
}

.lines { position: relative; background: linear-gradient(#0000 calc(50% - 1px), #e0b86a26 0 50%, #0000 0) 0 0 / 100% 20% }

.voice { position: absolute; inset-inline: 0 }
.voice.middle { inset-block: calc(var(--head) * 1.6) calc(var(--head) * 0.5) }
.voice.edge { inset-block: calc(var(--head) * 0.5) calc(var(--head) * 1.6) }

svg { position: absolute; width: 100%; height: 100%; overflow: visible }
polyline { fill: none; stroke: var(--tone); stroke-width: 1.5; vector-effect: non-scaling-stroke; opacity: 0.6 }

.head {
  position: absolute;
  z-index: 1;
  display: grid;
  place-items: center;
  width: var(--head);
  height: var(--head);
  translate: -50% -50%;
  border: 1.5px solid;
  border-radius: 50%;
  font: 700 calc(var(--head) * 0.6) / 1 var(--font-heading);
  color: var(--tone);
  background: var(--ink);
  transition: 400ms;
  transition-property: color, background, scale;
}

.sounding { color: var(--ink); background: var(--tone); scale: 1.3; transition-duration: 40ms }

p {
  display: flex;
  gap: 1.4em;
  justify-content: center;
  margin: 2px 0 0;
  font-size: 0.7rem;
  letter-spacing: 0.12em;
  text-transform: uppercase;
  color: #a08e74;
}

.now { color: white; text-shadow: 0 0 10px var(--gold) }
