.chosen { display: flex; flex-wrap: wrap; align-items: center; gap: 0.75rem 1rem; padding: 1rem 1.25rem; border-radius: 1rem; background: var(--success-soft) }
.chosen.doubtful { background: var(--warning-soft) }
.about { flex: 1 1 14rem; min-width: 0 }
.about p { margin: 0; font-size: 0.9rem }
.caution { color: var(--warning); font-weight: 600 }

.recent { display: grid; grid-template-columns: repeat(auto-fill, minmax(9.5rem, 1fr)); gap: 0.5rem }
.lunch { display: flex; flex-direction: column; border: 1px solid var(--border); border-radius: var(--radius) }
.lunch > a { flex: 1; display: grid; align-content: start; padding: 0.6rem 0.8rem; color: inherit; text-decoration: none; overflow-wrap: anywhere }
.lunch:has(> a:hover) { border-color: var(--primary) }
.lunch > button { margin: 0 0.3rem 0.3rem; color: var(--primary-text) }
