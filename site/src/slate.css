header { display: flex; flex-wrap: wrap; align-items: end; justify-content: space-between; gap: 0.5rem; margin-block-end: 0.6rem; }
h2 { margin: 0; }

.controls { display: flex; gap: 0.4rem; }
.controls button { gap: 0.35rem; padding-inline: 0.6rem; font-size: 0.95rem; }
.sing { min-width: 6.2em; }

.lines { display: grid; align-items: center; min-height: 4rem; padding: 0.6rem; border: 2px dashed rgb(255 255 255 / 0.3); border-radius: var(--wobbly); outline: none; }
.lines p { margin: 0 0.4rem; color: var(--faint); }

.sung { display: flex; flex-wrap: wrap; gap: 0.35rem; margin: 0; padding: 0; }
.sung :global(li) { gap: 0; padding: 0 0.1rem; border: 0; border-radius: 8px; background: rgb(0 0 0 / 0.28); }
.sung :global(button) { width: 1.5rem; min-width: 0; min-height: 2.2rem; padding: 0; border: 0; color: var(--faint); font-size: 0.8rem; }
.sung :global(li > button) { width: 1.2rem; background: radial-gradient(circle, var(--faint) 1px, transparent 1.5px) 0 0 / 5px 5px content-box; padding: calc(1.1rem - 7.5px) calc(0.6rem - 5px); border-radius: 0; }
.sent { list-style: none; }
.sent .word { min-height: 2.2rem; padding-inline: 0.4rem; }

.word { display: inline-flex; align-items: center; color: var(--tone); font-size: 1.1rem; font-weight: 700; }
.word .rewrite { gap: 0.25rem; width: auto; padding-inline: 0.15rem; font: inherit; }
/* The longest words shrink, to leave room for their buttons on a narrow screen. */
.text { color: var(--tone); font-size: min(1.1rem, (100vw - 7rem) / var(--ems)); }
.rewrite :global(svg) { width: 0.75rem; height: 0.75rem; }
.rewrite[aria-pressed="true"] { background: rgb(147 211 255 / 0.25); }
.now .text { text-decoration: underline wavy; text-underline-offset: 0.2em; }

/* On a phone the buttons stay under the thumb, and the chant is one line that scrolls sideways. The
   line's box is reversed, which makes the chant's end the place that it's scrolled from. */
@media (max-width: 34rem) {
  header { margin: 0; }
  h2 { position: absolute; clip-path: inset(50%); }
  .lines { display: flex; flex-direction: row-reverse; min-height: 3rem; padding: 0 0.15rem; overflow: auto hidden; scrollbar-width: none; }
  .lines > * { flex: 1 0 auto; }
  .lines p { flex-shrink: 1; font-size: 0.9rem; }
  .sung { flex-wrap: nowrap; }
  .controls { position: fixed; z-index: 2; inset: auto 0 0; padding: 0.4rem 0.5rem; background: #1c212a; }
  .controls button { flex: auto; gap: 0.2rem; padding-inline: 0.2rem; font-size: 0.8rem; line-height: 1.1; white-space: normal; }
}

/* With large text, a phone has room for the buttons' words but not their pictures. */
@media (width < 20rem) {
  .controls button { flex: 1; min-width: 0; }
  .controls :global(svg) { display: none; }
}

@media (forced-colors: active) {
  .sung { --faint: CanvasText; }
  .sung :global(li) { outline: 1px solid; }
  .word .rewrite[aria-pressed="true"] { --tone: CanvasText; outline: 3px solid Highlight; background: none; color: CanvasText; }
}
