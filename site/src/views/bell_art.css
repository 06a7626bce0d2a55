/* A gradient in a hidden element isn't painted, so this one is only made too small to see. */
.paints { position: absolute; width: 0; height: 0 }

.picture { display: block; width: 100%; height: auto; overflow: visible }

.metal { fill: url(#bronze); stroke: #20170c; stroke-width: 0.8 }
.hollow { fill: #0e0906 }
.loop { fill: none; stroke: #a58245; stroke-width: 2.4 }
.engraving { fill: none; stroke: #261d0e; stroke-width: 1; opacity: 0.6 }
.spot { fill: var(--tone); stroke: #2a1e0d; stroke-width: 1.6 }
.outline path { fill: currentColor; fill-opacity: 0.1; stroke: currentColor; stroke-dasharray: 4 4 }

.letter {
  font: 700 29px var(--font-heading);
  fill: var(--ink);
  text-anchor: middle;
  dominant-baseline: central;
  transition: transform 280ms ease-in-out;
}

.at-middle { transform: translate(50px, 100px) }
.at-edge { transform: translate(81px, 125px) scale(0.82) }

.ripples circle {
  fill: var(--tone);
  fill-opacity: 0.25;
  stroke: var(--tone);
  opacity: 0;
  pointer-events: none;
  animation: ripple 1.1s ease-out;
}

.ripples circle + circle { fill: none; animation-delay: 140ms }

@keyframes ripple {
  from { opacity: 0.95; stroke-width: 3 }
  to { scale: 4; stroke-width: 0.2 }
}

.swing-left, .swing-right { transform-origin: 50% 2% }
.swing-left { animation: swing-left 1.3s ease-in-out }
.swing-right { animation: swing-right 1.3s ease-in-out }

@keyframes swing-left {
  12% { rotate: 2.6deg }
  42% { rotate: -1.5deg }
  72% { rotate: 0.6deg }
}

@keyframes swing-right {
  12% { rotate: -2.6deg }
  42% { rotate: 1.5deg }
  72% { rotate: -0.6deg }
}
