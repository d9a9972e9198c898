.playground { max-width: 78rem; margin-inline: auto; padding: 1rem 1.5rem; outline: none; }

header { display: flex; flex-wrap: wrap; align-items: center; justify-content: space-between; gap: 0.5rem 1.5rem; }
h1 { width: 21rem; margin: 0; line-height: 0; }
