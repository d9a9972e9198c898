.tools { display: flex; }
button { width: 2.75rem; }
button :global(svg) { width: 1.25rem; height: 1.25rem; }

@media (min-width: 76rem) {
  .make { width: auto; margin-inline-end: 0.5rem; padding-inline: 0.6rem; font-size: 0.95rem; }
}

@media not (min-width: 76rem) {
  .make { padding: 0; border-color: transparent; }
  .make span { display: none; }
}

@media (max-width: 34rem) {
  button { width: 2.2rem; }
}
