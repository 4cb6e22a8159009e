.cards { display: grid; grid-template-columns: repeat(auto-fill, minmax(min(19rem, 100%), 1fr)); gap: 1rem }
.place { position: relative; display: flex; flex-direction: column; gap: 0.75rem }
.place:hover { border-color: var(--primary) }
.place h2 { font-size: 1.25rem }
.place a { color: inherit; text-decoration: none }

/* The link covers its whole card. */
.place a::after { content: ""; position: absolute; inset: 0 }
