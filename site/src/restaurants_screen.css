.cards { display: grid; grid-template-columns: repeat(auto-fill, minmax(min(19rem, 100%), 1fr)); gap: 1rem }
.place { position: relative; display: flex; flex-direction: column; gap: 0.75rem }
.place:hover { border-color: var(--primary) }
.place h2 { font-size: 1.25rem }
.place a { color: inherit; text-decoration: none }

/* The link covers its whole card. */
.place a::after { content: ""; position: absolute; inset: 0 }

.place > * { margin: 0 }
.heading { display: flex; flex: 1; align-items: start; gap: 0.85rem }
.favorite { display: flex; justify-content: space-between; align-items: center; gap: 0.75rem; padding: 0.55rem 0.75rem; border: 1px solid transparent; border-radius: var(--radius); background: var(--muted); font-size: 0.9rem; overflow-wrap: anywhere }
.favorite.missing { border: 1px dashed var(--input); background: none; color: var(--muted-foreground) }

input[type=search] { width: min(100%, 23rem) }
