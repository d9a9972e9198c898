.send { flex: none; border-color: currentColor; outline-color: currentColor; }

header { display: flex; align-items: center; justify-content: space-between; gap: 0.5rem; margin: 0; }
p { margin: 0.5rem 0; }
textarea { width: 100%; font-size: 1rem; word-break: break-all; resize: none; }
