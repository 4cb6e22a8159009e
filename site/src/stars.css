.stars { display: inline-flex; flex: none; vertical-align: middle }
.star { position: relative; display: inline-flex; color: var(--input) }
.star :global(svg) { width: 1em; height: 1em; stroke-width: 1.5 }
.star.lit { color: var(--warning-mark) }
.star.lit :global(svg) { fill: light-dark(#f5b023, currentColor) }

/* The width leaves room for Clear, so the stars don't move when it appears. */
.picker { display: flex; flex: none; align-items: center; gap: 0.25rem; width: 11rem }
.picker .star { padding: 0.2rem; font-size: 1.35rem; border-radius: 6px }
.picker .star:hover { scale: 1.15 }
.picker .star:has(:focus-visible) { outline: 2px solid var(--ring) }
.picker input { position: absolute; inset: 0; width: 100%; height: 100%; margin: 0; opacity: 0; cursor: pointer }
.picker button { color: var(--muted-foreground) }

.buttons .star { padding: 0.45rem; font-size: 1.6rem; border-radius: 6px }
.buttons .star:is(:hover, :focus-visible, :has(~ :hover), :has(~ :focus-visible)) { color: var(--warning-mark) }
