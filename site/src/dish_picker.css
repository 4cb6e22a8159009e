header { display: flex; justify-content: space-between; align-items: center; gap: 1rem; margin-bottom: 0.75rem }
.choices { display: grid; gap: 0.4rem }

/* The whole row is the button, so that a thumb can't miss it. */
.choice { display: grid; grid-template-columns: minmax(0, 1fr) auto; gap: 0.1rem 1rem; width: 100%; min-height: 3.5rem; padding: 0.6rem 0.8rem; border: 1px solid var(--border); border-radius: var(--radius); text-align: start; white-space: normal; overflow-wrap: anywhere }
.choice:hover { border-color: var(--primary) }
.choice[aria-pressed=true] { border-color: var(--primary); background: var(--selected) }
.name, .average { grid-column: 1 }
.price, .mine { justify-self: end }
.choice :global(.note) { grid-column: 1 / -1 }
