p { margin: 0; }
input { font-weight: 700; letter-spacing: 0.08em; text-transform: uppercase; }
input::placeholder { font-weight: 400; text-transform: none; }
.problem { min-height: 3em; color: var(--pink); }
