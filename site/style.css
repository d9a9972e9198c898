@import "stet/look";

@palette { color: #ffe07a; gray: cool }

:root {
  color-scheme: dark;
  --font-sans: "Chalkboard SE", ui-rounded, "Comic Neue", "Comic Sans MS", "Trebuchet MS", sans-serif;
  --font-size: 16px;
  --asphalt: #272d38;
  --chalk: #f6f3ea;
  --faint: #b4bbc8;
  --pink: #ffa3c2;
  --yellow: #ffe07a;
  --mint: #96ecc0;
  --blue: #93d3ff;
  --lilac: #cfb5ff;
  --primary: var(--yellow);
  --primary-foreground: var(--asphalt);
  /* Uneven corners make a box look drawn by hand. */
  --wobbly: 14px 9px 16px 8px / 9px 15px 8px 14px;
}

/* grit.png is asphalt with pinholes. It speckles the ground, and as a mask it roughens the chalk. */
html { background: #424a59 url(./grit.png); scroll-padding-block-end: 4.5rem; }
body, .playground { background: none; color: var(--chalk); }
.stage, .writing { mask-image: url(./grit.png); fill: none; stroke-linecap: round; stroke-linejoin: round; }

.glyph { stroke: currentColor; stroke-width: 1.6; }
.chalk-0 { color: var(--pink); }
.chalk-1 { color: var(--blue); }
.chalk-2 { color: var(--mint); }
.chalk-3 { color: var(--lilac); }
.chalk-4 { color: var(--yellow); }

.tone-0 { --tone: var(--chalk); }
.tone-1 { --tone: var(--pink); }
.tone-2 { --tone: var(--blue); }
.tone-3 { --tone: var(--mint); }
.tone-4 { --tone: var(--lilac); }
.tone-5 { --tone: var(--yellow); }
.tone-6 { --tone: #ffb27a; }
.tone-7 { --tone: #c6ee6b; }

h2 { margin: 0 0 0.5rem; font-size: 1.05rem; }
.handwritten { font-family: "Bradley Hand", "Segoe Print", "Dancing Script", "Z003", cursive; font-style: italic; }
.paper { border-radius: 4px; background: #fdf8e7; box-shadow: 0 6px 18px rgb(0 0 0 / 0.4); color: var(--asphalt); }

button { height: auto; min-height: 2.5rem; border: 2px solid rgb(255 255 255 / 0.4); border-radius: var(--wobbly); background: none; box-shadow: none; color: inherit; }
button:where(:enabled:hover) { background: rgb(255 255 255 / 0.1); }
button.primary { border-color: var(--yellow); background: var(--yellow); color: var(--asphalt); font-weight: 700; }
button.ghost { border-color: transparent; }

dialog { border: 2px solid rgb(255 255 255 / 0.5); border-radius: var(--wobbly); background: var(--asphalt); color: var(--chalk); }
dialog h2 { margin: 0; font-size: 1.5rem; }
[role="alertdialog"] h2 { margin-block-end: 1rem; }

/* A high-contrast theme recolors text and boxes, but not drawings or the asphalt. So the drawings
   take the theme's colors too, on a plain ground. */
@media (forced-colors: active) {
  html { background: Canvas; }
  .stage, .writing {
    --asphalt: Canvas;
    --chalk: CanvasText;
    --faint: CanvasText;
    --pink: CanvasText;
    --yellow: CanvasText;
    --mint: CanvasText;
    --blue: CanvasText;
    --lilac: CanvasText;
    mask-image: none;
  }
  .paper { outline: 2px solid; }
  button:disabled { color: GrayText; opacity: 1; }
}

@media (prefers-reduced-motion: reduce) {
  * { animation: none !important; transition: none !important; }
}
