.tools { display: flex; }
button { width: 2.75rem; font-size: 1.35rem; }

@media (max-width: 34rem) {
  button { width: 2.2rem; font-size: 1.15rem; }
}
