.album { width: 48rem; max-width: calc(100vw - 1.5rem); }
header { display: flex; align-items: center; justify-content: space-between; gap: 0.5rem; margin: 0; }
.tally { margin: 0 0 1rem; color: var(--faint); }

.pages { display: grid; grid-template-columns: repeat(auto-fill, minmax(min(17rem, 100%), 1fr)); gap: 1rem; }
article { padding: 0.75rem 1rem; rotate: 0.8deg; }
article:nth-child(3n + 1) { rotate: -1deg; }
article header { flex-wrap: wrap; gap: 0.25rem 0.5rem; }
.buttons { display: flex; flex-wrap: wrap; gap: 0.4rem; margin-inline-start: auto; }
article :global(button) { min-height: 2rem; padding-inline: 0.5rem; border-color: currentColor; outline-color: currentColor; font-size: 0.9rem; }
h3 { margin: 0; font-size: min(1.1rem, 6vw); }
.star { color: #d99a00; }
.pencilled { margin-inline-start: 0.4rem; color: #27468c; }
