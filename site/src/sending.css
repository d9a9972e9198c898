.send { flex: none; border-color: currentColor; outline-color: currentColor; }

header { display: flex; align-items: center; justify-content: space-between; gap: 0.5rem; margin: 0; }
p { margin: 0.5rem 0; }
textarea { width: 100%; font-size: 1rem; word-break: break-all; resize: none; }

.share { gap: 0.35rem; min-height: 2rem; margin-inline-start: auto; padding: 0 0.6rem; font-size: 0.9rem; }

@media (max-width: 34rem) {
  .share { flex: 1; gap: 0.2rem; padding: 0; font-size: min(0.8rem, 3vw); }
}
