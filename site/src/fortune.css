.fortune { position: relative; display: flex; flex-direction: column; gap: 0.4rem; padding: 1.1rem 1.5rem; rotate: -1deg; animation: pass 0.5s ease-out; }
.fortune h2 { margin: 0; padding-inline-end: 2.5rem; font-size: 1.9rem; line-height: 1.15; }
.fortune strong { color: #b82a5e; font-weight: 800; }
.fortune blockquote { margin-block: auto; font-size: 1.5rem; }
p { margin: 0; }

blockquote { margin: 0.4rem 0; padding: 0 0 0 0.9rem; border: 0; border-inline-start: 2px solid #ee9db4; color: #27468c; font-style: italic; overflow-wrap: anywhere; }
blockquote p { border-block-end: 1px solid #b9d3e8; line-height: 1.5; }

.sticker { position: absolute; inset: -1.4rem 0.4rem auto auto; color: #ffc21f; font-size: 5.5rem; line-height: 1; rotate: 14deg; pointer-events: none; text-shadow: 0 3px 0 #a87400; animation: stick 0.4s 1.9s backwards; }
.sticker.pencilled { inset: 0.8rem 1rem auto auto; color: #27468c; font-size: 2.25rem; rotate: none; }

footer { display: flex; flex-wrap: wrap; align-items: center; justify-content: end; gap: 0.4rem 1rem; }
footer button.primary { flex: 0 1 auto; white-space: normal; line-height: 1.1; border-color: var(--asphalt); outline-color: var(--asphalt); }
.buttons { display: flex; gap: 0.6rem; }
.mark { flex: 1 1 7rem; font-size: 0.95rem; line-height: 1.25; }

@keyframes pass { 0% { opacity: 0; translate: 0 2rem; rotate: 3deg; } }
@keyframes stick { 0% { opacity: 0; scale: 0.2; rotate: -90deg; } }

@media (max-width: 34rem) {
  .fortune { padding: 0.8rem 1rem; }
  .fortune h2 { font-size: 1.4rem; }
  .fortune blockquote { font-size: 1.1rem; }
  .sticker { inset-block-start: -1.1rem; font-size: 4rem; }
  .sticker.pencilled { font-size: 1.6rem; }
  .buttons :global(button) { padding-inline: 0.6rem; font-size: 0.9rem; }
  .mark { font-size: 0.8rem; }
}

/* With large text, Send goes above the other button. */
@media (width < 20rem) {
  .buttons { flex-wrap: wrap; justify-content: end; }
}

/* The browser would put a plate behind the star, over the end of the job's name. */
@media (forced-colors: active) {
  .sticker, .sticker.pencilled { color: CanvasText; text-shadow: none; forced-color-adjust: none; }
}
