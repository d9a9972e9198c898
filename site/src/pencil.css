.pencil { display: grid; grid-template: "field submit" auto "outlook cancel" auto / minmax(0, 1fr) auto; gap: 0 0.4rem; max-width: none; margin: 0.6rem 0 0; }
.input { grid-area: field; height: auto; border: 2px solid var(--blue); border-radius: var(--wobbly); background: rgb(0 0 0 / 0.22); color: var(--blue); }
input { height: 100%; min-height: 0; color: var(--chalk); font-size: 1.1rem; }
input::placeholder { color: var(--faint); }
.submit { grid-area: submit; }
button { width: 100%; }
.cancel { grid-area: cancel; margin-block: 0.3rem; }

.outlook { grid-area: outlook; align-self: center; margin: 0; padding: 0.3rem 0.4rem; color: var(--blue); line-height: 1.25; }
.outlook:empty { padding: 0; }
strong { color: var(--pink); }

/* A phone's keyboard may cover whatever is below the field. */
@media (max-width: 34rem) {
  .pencil { grid-template-areas: "outlook cancel" "field submit"; margin-block-start: 0.25rem; }
  .outlook { font-size: 0.85rem; }
  /* The longest word needs the icon's room. */
  .in-use .input :global(svg) { display: none; }
  input { font-size: 1rem; }
  button { min-height: 2.25rem; padding-inline: 0.6rem; font-size: 0.9rem; }
}

@media (forced-colors: active) {
  .input :global(svg) { color: CanvasText; }
}
