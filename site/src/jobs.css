header { display: flex; flex-flow: row wrap; align-items: baseline; gap: 0 0.75rem; margin-block-end: 0.7rem; }
header p { margin: 0; color: var(--faint); }
.title { margin: 0; font-size: 1.6rem; }

.jobs > div { display: grid; grid-auto-flow: column; grid-auto-columns: minmax(0, 1fr); gap: 0.75rem; }

.job { position: relative; min-height: 3.6rem; gap: 0.5rem; padding: 0.25rem 0.5rem; font-weight: 700; letter-spacing: 0.04em; }
.job[aria-pressed="true"] { border-color: var(--yellow); background: rgb(255 224 122 / 0.14); color: var(--yellow); rotate: -1.5deg; }
.picture { font-size: 1.7rem; line-height: 1; }
.won { position: absolute; inset: -0.7rem -0.3rem auto auto; width: 1.6rem; border-radius: 50%; background: var(--mint); color: var(--asphalt); font-size: 1.05rem; letter-spacing: 0; line-height: 1.6rem; }
.star { background: var(--yellow); }
.pencil-mark { position: absolute; inset: -0.7rem auto auto -0.3rem; display: grid; place-items: center; width: 1.6rem; height: 1.6rem; border-radius: 50%; background: var(--blue); color: var(--asphalt); font-size: 0.9rem; }

@media (max-width: 76rem) {
  .job { flex-direction: column; gap: 0.1rem; padding-inline: 0; font-size: 0.9rem; }
  .picture { font-size: 1.4rem; }
}

@media (max-width: 34rem) {
  .jobs > div { grid-auto-flow: row; gap: 0.75rem; }
  .job { min-height: 3.25rem; padding: 0; font-size: min(0.8rem, 3vw); letter-spacing: 0; line-height: 1.1; }
  .picture { font-size: 1.2rem; }
  .name { overflow-wrap: anywhere; white-space: normal; }
  header { margin: 0; }
  header:has(:global(button)) { margin-block-end: 0.6rem; }
  header > :is(h2, p) { display: none; }
}

@media (forced-colors: active) {
  .job[aria-pressed="true"] { border-color: Highlight; outline-color: CanvasText; background: Highlight; color: HighlightText; forced-color-adjust: none; }
  /* The mystery job's question mark is white. */
  .picture { filter: drop-shadow(0 0 1px CanvasText); forced-color-adjust: none; }
  .won, .pencil-mark { outline: 2px solid; background: Canvas; color: CanvasText; }
}
