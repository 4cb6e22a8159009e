.note { display: flex; align-items: baseline; gap: 0.35rem; margin: 0; color: var(--primary-text); font-size: 0.85rem; font-style: italic }
.note :global(svg) { flex: none; width: 0.85em; height: 0.85em }
button.icon { color: var(--muted-foreground) }
