/* Everything on the stage is measured in --slot, the distance from one hook to the next. */
.stage {
  --widest: calc(100cqw / max(var(--hooks) + 0.7, var(--bells) + 0.2));
  --spare-height: calc(100dvh - 385px);
  --slot: min(var(--widest), clamp(80px, var(--spare-height) / 3.25, 165px));
  --beam: calc(var(--slot) * 0.27);
  --decoy-room: 1;

  position: relative;
  display: grid;
  justify-items: center;
  user-select: none;
  -webkit-user-select: none;
  -webkit-tap-highlight-color: transparent;
}

.frame {
  position: relative;
  padding-inline: calc(var(--slot) * 0.26);
  background: radial-gradient(ellipse 50% 95% at 50% 100%, var(--glow), #0000);
  transition: --glow 1.2s;
}

@property --glow { syntax: "<color>"; inherits: true; initial-value: #e8903a30 }

.solved { --glow: #ffb04a90 }

/* The two posts. */
.frame::before, .frame::after {
  content: "";
  position: absolute;
  inset-block: var(--beam) 0;
  width: calc(var(--slot) * 0.15);
  background:
    repeating-linear-gradient(#0000 0 28%, #e0b86a55 0 29.5%, #0007 0 32%, #e0b86a55 0 33.3%),
    linear-gradient(90deg, #2b2314, #8b7341 35%, #3f5a49 75%, #1d1c12);
}

.frame::before { left: calc(var(--slot) * 0.07) }
.frame::after { right: calc(var(--slot) * 0.07) }

.beam {
  --cap: linear-gradient(#6f562a, #d2ac66 25%, #86652f 55%, #3c4a37);

  height: var(--beam);
  margin-inline: calc(var(--slot) * -0.34);
  border-radius: calc(var(--slot) * 0.05);
  background:
    var(--cap) left / calc(var(--slot) * 0.32) no-repeat,
    var(--cap) right / calc(var(--slot) * 0.32) no-repeat,
    url(/fret.svg) center / auto 58% repeat-x,
    linear-gradient(#b03a26, var(--lacquer) 40%, #541710);
  box-shadow: 0 6px 14px #0008;
}

.hooks { display: flex }
.hook { position: relative; width: var(--slot); height: calc(var(--slot) * 1.55) }
.target { background: radial-gradient(closest-side, #f3cd7966, #0000) }

.vacancy {
  display: block;
  width: 88%;
  margin: 0 auto;
  padding: 0;
  color: #8a7458;
  background: none;
  opacity: 0.55;
  transition: color 200ms, opacity 200ms;
}

.vacancy:hover { opacity: 1 }
.vacancy[aria-pressed="true"] { color: var(--gold); opacity: 0.9 }

.release {
  --size: max(26px, var(--beam) * 0.8);

  position: absolute;
  z-index: 3;
  top: calc((var(--beam) + var(--size)) / -2);
  left: calc(50% - var(--size) / 2);
  display: grid;
  place-items: center;
  width: var(--size);
  height: var(--size);
  min-height: 0;
  padding: 0;
  border: 1px solid #a58245;
  border-radius: 50%;
  color: var(--faded);
  background: #24170f;
}

.release:hover { color: var(--night); background: var(--gold) }

.plinth {
  display: grid;
  gap: 6px;
  padding: 9px 0;
  border-top: 3px solid var(--lacquer);
  border-radius: 4px 4px 10px 10px;
  background: linear-gradient(#1b110d, #0f0a08);
  box-shadow: 0 10px 24px #0007, inset 0 0 0 1px #e0b86a22;
}

.mat {
  width: calc(var(--slot) * (var(--bells) + 0.2));
  height: calc(var(--slot) * 1.3);
  margin-top: 14px;
  border-radius: 12px;
  background:
    repeating-linear-gradient(90deg, #0002 0 1px, #0000 0 7px),
    repeating-linear-gradient(#ffe2a808 0 2px, #0000 0 4px),
    #2e2116;
  box-shadow: inset 0 0 0 1px #e0b86a26, inset 0 0 30px #0008;
}

/* The lowest bell is the largest. */
.bell {
  --width: calc(var(--slot) * (0.98 - var(--rank) * 0.025));
  --glide: 340ms cubic-bezier(0.3, 0.9, 0.35, 1);

  position: absolute;
  z-index: 2;
  top: calc(100% - var(--slot) * 0.06 - var(--width) * 1.2);
  left: calc(50% + var(--place) * var(--slot) - var(--width) / 2);
  width: var(--width);
  padding: 0;
  scale: 0.8;
  transform-origin: top;
  border-radius: 12px;
  cursor: grab;
  touch-action: none;
  background: none;
  filter: drop-shadow(0 5px 5px #0009);
  transition: top var(--glide), left var(--glide), scale var(--glide), translate var(--glide), filter 200ms;
}

.bell.hung { top: calc(var(--beam) - var(--slot) * 0.02); scale: 1 }
.bell.carried { z-index: 4; cursor: grabbing; transition: none }

.bell.left-over { filter: saturate(0.3) brightness(0.8) }

.tag {
  position: absolute;
  top: 22%;
  left: 50%;
  translate: -50%;
  rotate: -8deg;
  padding: 0 0.5em;
  border-radius: 3px;
  font-size: max(0.7rem, var(--slot) * 0.15);
  color: var(--ink);
  background: white;
}

/* The readings' names and verdicts take up width in a wide window, and height in a narrow one. */
@container (min-width: 861px) {
  .stage { --widest: calc((100cqw - 13rem) / var(--hooks)) }
}

@container (max-width: 860px) {
  .stage { --spare-height: calc(100dvh - 450px) }
}

/* The rules above lay the mat out as a short line. On a phone, `mat_layout` may choose another.
   The long line has slots for six bells and the mat's margin, and its bells are nearly full size. */
@container (max-width: 560px) {
  .long-line { --widest: calc(100cqw / max(var(--hooks) + 0.7, 6.2)) }
  .long-line .mat { height: calc(var(--slot) * 1.7) }
  .long-line .bell:not(.hung) { top: calc(100% - var(--slot) * 0.3 - var(--width) * 1.42); scale: 0.96 }
}

/* Two lines make the mat taller and narrower, so only the hooks limit the width of a slot. */
@container (max-width: 560px) {
  .two-lines { --widest: calc(100cqw / (var(--hooks) + 0.7)); --decoy-room: 1.25 }
  .two-lines .mat { width: calc(var(--slot) * (var(--hooks) + 0.7)); height: calc(var(--slot) * 3.3) }

  .two-lines .bell:not(.hung) {
    top: calc(100% - var(--slot) * (1.62 - var(--line) * 1.55) - var(--width) * 1.65);
    left: calc(50% + var(--place-in-line) * var(--slot) * 1.45 - var(--width) / 2);
    scale: 1.1;
  }

  .two-lines .bell.left-over {
    top: calc(100% - var(--slot) * 2.5);
    left: calc(50% + var(--slot) * (var(--hooks) / 2 - 0.85));
  }
}

@media (hover: hover) {
  .bell:hover { filter: drop-shadow(0 5px 5px #0009) brightness(1.15) }
}

/* A theme's colors leave only lines to tell the hooks apart. */
@media (forced-colors: active) {
  .hook .vacancy { opacity: 1 }
  .vacancy[aria-pressed="true"] :global(path) { stroke-width: 3; stroke-dasharray: none }
  .target { outline: 4px solid Highlight; outline-offset: -4px }
}
