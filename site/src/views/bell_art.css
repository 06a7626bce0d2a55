/* A gradient in a hidden element isn't painted, so this one is only made too small to see. */
.paints { position: absolute; width: 0; height: 0 }

.picture { display: block; width: 100%; height: auto; overflow: visible }

.metal { fill: url(#bronze); stroke: #20170c; stroke-width: 0.8 }
.hollow { fill: #0e0906 }
.loop { fill: none; stroke: #a58245; stroke-width: 2.4 }
.engraving { fill: none; stroke: #261d0e; stroke-width: 1; opacity: 0.6 }
.spot { fill: var(--tone); stroke: #2a1e0d; stroke-width: 1.6 }
.outline path { fill: currentColor; fill-opacity: 0.1; stroke: currentColor; stroke-dasharray: 4 4 }

.letter {
  font: 700 29px var(--font-heading);
  fill: #21150a;
  text-anchor: middle;
  dominant-baseline: central;
  transition: transform 280ms ease-in-out;
}

.at-middle { transform: translate(50px, 100px) }
.at-edge { transform: translate(81px, 125px) scale(0.82) }
