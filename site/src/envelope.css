.envelope { display: grid; place-content: center; justify-items: center; gap: 0.6rem; padding: 1rem; outline: none; rotate: 1deg; text-align: center; }
.envelope > :global(svg) { width: 3rem; height: 3rem; color: #b82a5e; }
h2 { margin: 0; font-size: 1.3rem; }
p { margin: 0; line-height: 2.75rem; }
button.primary { min-height: 2.75rem; padding-inline: 1.5rem; border-color: var(--asphalt); outline-color: var(--asphalt); }

@media (forced-colors: active) {
  .envelope > :global(svg) { color: CanvasText; }
}
