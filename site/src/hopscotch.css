.hopscotch { display: flex; flex: 2 1 22rem; max-width: 34rem; gap: 0; margin: 0; padding: 4px 2px; overflow: visible; border: 0; background: none; box-shadow: none; }

.hopscotch :global([role="tab"]) { position: relative; flex: 1; flex-direction: column; justify-content: center; gap: 2px; min-width: 0; min-height: 2.9rem; margin: 0 -1px; padding: 0; border-radius: 5px 3px 6px 2px; }
.hopscotch :global([role="tab"]:nth-child(odd)) { rotate: -2deg; }
.hopscotch :global([role="tab"]:nth-child(4n)) { rotate: 2deg; }
.hopscotch :global([aria-selected="true"]) { z-index: 1; border-color: var(--yellow); background: rgb(255 224 122 / 0.16); color: var(--yellow); }

.numeral { font-size: 1.1rem; font-weight: 700; line-height: 1.2; }
.pips { display: flex; gap: 2px; }
.pip { width: 6px; height: 6px; border-radius: 50%; background: rgb(255 255 255 / 0.2); }
.spelled { background: var(--mint); }
.starred { border-radius: 0; background: var(--yellow); rotate: 45deg; }

@media (max-width: 56rem) {
  .hopscotch { order: 1; flex-basis: 100%; max-width: none; }
  .hopscotch :global([role="tab"]) { min-height: 2.4rem; }
  .numeral { font-size: 0.95rem; }
}

/* With large text, the squares go in two rows of six. */
@media (max-width: 16rem) {
  .hopscotch { flex-wrap: wrap; }
  .hopscotch :global([role="tab"]) { flex-basis: 16.6%; }
}

@media (forced-colors: active) {
  .hopscotch :global([aria-selected="true"]) { border-color: Highlight; outline-color: CanvasText; background: Highlight; color: HighlightText; forced-color-adjust: none; }
  .pip { border: 1px solid; background: none; forced-color-adjust: preserve-parent-color; }
  .spelled { background: currentColor; }
}
