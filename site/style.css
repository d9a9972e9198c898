@import "stet/look";

@palette { color: #ffe07a; gray: cool }

:root {
  color-scheme: dark;
  --font-sans: "Chalkboard SE", ui-rounded, "Comic Neue", "Comic Sans MS", "Trebuchet MS", sans-serif;
  --font-size: 16px;
  --asphalt: #272d38;
  --chalk: #f6f3ea;
  --faint: #b4bbc8;
  --pink: #ffa3c2;
  --yellow: #ffe07a;
  --mint: #96ecc0;
  --blue: #93d3ff;
  --lilac: #cfb5ff;
  --primary: var(--yellow);
  --primary-foreground: var(--asphalt);
  /* Uneven corners make a box look drawn by hand. */
  --wobbly: 14px 9px 16px 8px / 9px 15px 8px 14px;
}

/* grit.png is asphalt with pinholes. It speckles the ground, and as a mask it roughens the chalk. */
html { background: #424a59 url(./grit.png); }
body, .playground { background: none; color: var(--chalk); }
.stage, .writing { mask-image: url(./grit.png); fill: none; stroke-linecap: round; stroke-linejoin: round; }

.glyph { stroke: currentColor; stroke-width: 1.6; }
.chalk-0 { color: var(--pink); }
.chalk-1 { color: var(--blue); }
.chalk-2 { color: var(--mint); }
.chalk-3 { color: var(--lilac); }
.chalk-4 { color: var(--yellow); }

@media (prefers-reduced-motion: reduce) {
  * { animation: none !important; transition: none !important; }
}
