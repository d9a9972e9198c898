p { margin: 0; }
input { font-weight: 700; letter-spacing: 0.08em; text-transform: uppercase; }
input::placeholder { font-weight: 400; text-transform: none; }
.problem { min-height: 3em; color: var(--pink); }

.share { gap: 0.35rem; min-height: 2rem; margin-inline-start: auto; padding: 0 0.6rem; font-size: 0.9rem; }

@media (max-width: 34rem) {
  .share { flex: 1; gap: 0.2rem; padding: 0; font-size: min(0.8rem, 3vw); }
}
