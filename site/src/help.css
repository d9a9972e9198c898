.help { width: 36rem; max-width: calc(100vw - 1.5rem); }
header { display: flex; align-items: center; justify-content: space-between; gap: 0.5rem; }
li { margin-block: 0.5rem; }
b, li::marker { color: var(--yellow); }
