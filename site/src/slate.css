.lines { display: grid; align-items: center; min-height: 4rem; padding: 0.6rem 0.75rem; border: 2px dashed rgb(255 255 255 / 0.3); border-radius: var(--wobbly); outline: none; }
.lines p { margin: 0; color: var(--faint); }
.sung { display: flex; flex-wrap: wrap; gap: 0.4rem; margin: 0; padding: 0; list-style: none; }

.word { display: inline-flex; align-items: center; color: var(--tone); font-size: 1.2rem; font-weight: 700; }
.now .text { text-decoration: underline wavy; text-underline-offset: 0.3em; }

.sing { min-width: 6.6em; }
.controls { display: flex; flex-wrap: wrap; gap: 0.5rem; margin-block-start: 0.75rem; }

@media (max-width: 34rem) {
  .controls { gap: 0.35rem; }
  .controls button { flex: auto; gap: 0.25rem; padding-inline: 0.35rem; font-size: 0.85rem; }
}
