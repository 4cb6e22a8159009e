.the-order > * { margin: 0 }
header { display: flex; flex-wrap: wrap; justify-content: space-between; align-items: center; gap: 0.5rem 1rem }
.lines { margin: 0; padding: 0; list-style: none }
.lines li { display: flex; align-items: center; gap: 0.75rem; padding-block: 0.55rem; border-bottom: 1px dotted var(--border) }
.who-and-what { flex: 1; min-width: 0; display: grid; grid-template-columns: 12rem minmax(0, 1fr); align-items: center; column-gap: 0.75rem; overflow-wrap: anywhere }
.past-order .who-and-what { grid-template-columns: minmax(0, 1fr) }
.dish { margin-inline-end: 0.5rem }
.dish:not(.muted) { font-weight: 600 }
.lost { display: block }

@media (max-width: 40rem) {
  .who-and-what { grid-template-columns: minmax(0, 1fr) }
  .total { order: -1; flex-basis: 100%; text-align: end }
  .person { font-size: 0.8rem }
}
