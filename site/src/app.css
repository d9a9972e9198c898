.playground { max-width: 78rem; margin-inline: auto; padding: 1rem 1.5rem; outline: none; }

header { display: flex; flex-wrap: wrap; align-items: center; justify-content: space-between; gap: 0.5rem 1.5rem; }
h1 { flex: 3 1 8rem; max-width: 21rem; margin: 0; line-height: 0; }

.panel { margin: 0; padding: 0; }
.board {
  display: grid;
  grid-template: "ground wishes" auto "ground desk" 1fr / minmax(0, 1fr) minmax(0, 1.05fr);
  gap: 1rem 2.5rem;
  padding-block-start: 1.25rem;
}
.wishes { grid-area: wishes; }
.ground { grid-area: ground; }
.desk { grid-area: desk; display: grid; grid-template-columns: minmax(0, 1fr); align-content: start; gap: 1.1rem; }

/* The fortune lies on top of the tray, so that the buttons below them both stay where they are. */
.choosing, .cover { grid-area: 1 / 1; display: grid; grid-template-columns: minmax(0, 1fr); gap: inherit; }
.choosing { align-content: start; min-height: 16.5rem; transition: opacity 0.3s; }
.covered { opacity: 0; }

@media (max-width: 56rem) {
  .playground { max-width: 40rem; padding: 0.5rem 0.75rem 1.5rem; }
  header { gap: 0.1rem 0.5rem; }
  .board { grid-template: "wishes" "ground" "desk" / minmax(0, 1fr); gap: 0.5rem; padding-block-start: 0.6rem; }
  .desk { gap: 0.6rem; }
  .choosing { min-height: 13rem; }
}

/* A phone shows everything at once. The jobs stand beside the circle, which has the height that's
   left over. The padding at the foot is for the slate's buttons. */
@media (max-width: 34rem) {
  .playground { display: flex; flex-direction: column; min-height: 100dvh; padding-block: 0.25rem 3.6rem; }
  main, .panel { display: grid; flex: 1; grid-template-columns: minmax(0, 1fr); }
  .board { grid-template: "ground wishes" minmax(15.5rem, 1fr) "desk desk" auto / minmax(0, 1fr) 26%; gap: 0.25rem; padding-block-start: 0.2rem; }
  /* The circle gives way to what's said about a word that's being typed. */
  .board:has(:global(.in-use)) { grid-template-rows: minmax(12rem, 1fr) auto; }
  .wishes { align-self: center; }
  .ground { position: relative; margin-inline-start: -0.5rem; }
  .desk { gap: 0.35rem; }
}
