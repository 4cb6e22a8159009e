.dish { display: flex; align-items: center; gap: 0.25rem 1rem }
.about { flex: 1 1 0; min-width: 0; overflow-wrap: anywhere }
.about p { margin: 0; font-size: 0.875rem }
.title { display: flex; align-items: baseline; gap: 0.6rem }
.price { white-space: nowrap }
.average { font-size: 0.85rem }
.average .link { color: var(--muted-foreground) }
.opinion { display: flex; justify-content: space-between; align-items: center; gap: 1rem; padding-block: 0.2rem }

@media (max-width: 40rem) {
  .dish { flex-wrap: wrap; column-gap: 0.25rem }
  .about { flex-basis: 100% }
  .dish :global(.picker) { margin-inline-end: auto }
}
