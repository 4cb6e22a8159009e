.best { padding: 0; overflow: hidden }
.best > header { display: flex; flex-wrap: wrap; align-items: center; gap: 0.75rem 1rem; margin: 0; --tile-size: 2.3rem; padding: 1.25rem 1.5rem; background: var(--selected) }
.best h2 { font-size: 2rem; line-height: 1.25 }
.best .lowest { font-size: 1.7rem }
.order { margin: 0; padding: 0.75rem 1.5rem 1.25rem }
.eyebrow { margin: 0; color: var(--primary-text); font-size: 0.75rem; font-weight: 600; letter-spacing: 0.08em; text-transform: uppercase }
.about { flex: 1 1 12rem; min-width: 0 }

.score { display: grid; justify-items: end; gap: 0.25rem; font-weight: 400 }
.lowest { display: flex; font-size: 1.1rem }

summary { display: flex; align-items: center; gap: 0.85rem; padding-block: 0.75rem; font-weight: 400 }
.position { min-width: 1rem; color: var(--muted-foreground); font: 1.4rem var(--font-heading) }

.plates { margin: 0; padding: 0; list-style: none }
.plates li { display: flex; align-items: center; gap: 0.75rem; padding-block: 0.55rem; border-bottom: 1px dotted var(--border) }
.who-and-what { flex: 1; min-width: 0; display: grid; grid-template-columns: 12rem minmax(0, 1fr); align-items: center; column-gap: 0.75rem; overflow-wrap: anywhere }
.dish { font-weight: 600 }

@media (max-width: 40rem) {
  .best > header, .order { padding-inline: 1rem }
  .best .score { justify-items: start }
  summary { --tile-size: 1.1rem; column-gap: 0.5rem }
  summary small { display: none }
  .who-and-what { grid-template-columns: minmax(0, 1fr) }
  .person { font-size: 0.8rem }
}
