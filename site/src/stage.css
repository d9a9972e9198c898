.stage { display: block; width: 100%; max-height: max(26rem, 100dvh - 10.5rem); }

.start { stroke: var(--chalk); stroke-width: 4; }
.steps { fill: var(--faint); font-size: 20px; font-weight: 700; text-anchor: middle; dominant-baseline: central; }

.place circle { stroke: currentColor; stroke-width: 3; fill: currentColor; fill-opacity: 0.1; transition: opacity 0.4s, fill-opacity 0.35s; }
.place.out circle { opacity: 0.3; fill-opacity: 0; stroke-dasharray: 3 10; }
.counted circle { fill-opacity: 1; stroke-width: 9; transition: none; }
.counted .letter { color: var(--asphalt); }

.letter { transition: transform 0.6s cubic-bezier(0.5, -0.25, 0.5, 1.15); }
.spin { transition: rotate 0.6s; }
.out .spin { rotate: 1turn; }

.slot { color: rgb(255 255 255 / 0.22); }
.slot > path { stroke: var(--faint); stroke-width: 3; }

.wrong .letter { color: var(--faint); }
.wrong .strike { stroke: var(--pink); stroke-width: 3; }

@media (max-width: 56rem) {
  .stage { max-height: max(18rem, 42dvh); }
  .steps { font-size: 26px; }
}

@media (max-width: 34rem) {
  .stage { position: absolute; height: 100%; max-height: none; }
}

@media (forced-colors: active) {
  .place:not(.counted) circle { fill-opacity: 0; }
  .slot { color: GrayText; }
  .slot :global(.glyph) { stroke-width: 0.6; }
}
