.tray { outline: none; }
.shelf { display: grid; grid-template-columns: 6.4rem 1fr; align-items: baseline; margin-block-start: 0.6rem; }
h3 { margin: 0; color: var(--faint); font-size: 0.85rem; font-weight: 400; }
.words { display: flex; flex-wrap: wrap; gap: 0.6rem 0.5rem; }

.tile {
  gap: 0.45rem;
  min-height: 2.5rem;
  padding: 0 0.45rem 0 0.75rem;
  border-color: var(--tone);
  background: var(--tone);
  box-shadow: 0 3px 0 rgb(0 0 0 / 0.35);
  color: var(--asphalt);
  font-size: 1.1rem;
  font-weight: 700;
  transition: translate 0.12s, background-color 0.2s, opacity 0.2s;
}
.tile:nth-child(3n) { rotate: 1.5deg; }
.tile:nth-child(3n + 1) { rotate: -1deg; }
.tile:hover { translate: 0 -2px; }
.tile small { min-width: 1.5rem; border-radius: 1rem; background: var(--asphalt); color: var(--tone); font-size: 0.85rem; line-height: 1.5rem; }
.tile[aria-disabled="true"] { border-style: dashed; background: none; box-shadow: none; color: var(--tone); opacity: 0.35; translate: none; }
.hinted { outline: 3px solid var(--yellow); outline-offset: 2px; animation: wiggle 0.35s 4; }

@keyframes wiggle { 25% { rotate: -6deg; } 75% { rotate: 6deg; } }

@media (max-width: 34rem) {
  .shelf, .words { display: contents; }
  .tray { display: flex; flex-wrap: wrap; justify-content: center; gap: 0.45rem 0.4rem; }
  h2, h3 { position: absolute; clip-path: inset(50%); }
  .tile { min-height: 2.25rem; padding-inline: 0.45rem 0.25rem; gap: 0.3rem; font-size: 1rem; }
}

@media (forced-colors: active) {
  .tile[aria-disabled="true"] { color: GrayText; opacity: 1; }
}
