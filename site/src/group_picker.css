.group { display: grid; grid-template-columns: minmax(0, 1fr); gap: 0.85rem; padding: 1rem }
header { display: flex; justify-content: space-between; align-items: baseline }
.group > * { margin: 0 }

/* People are chips above the ranking, or a list beside it if there's room. */
.coworkers { display: flex; flex-wrap: wrap; gap: 0.35rem }
label { display: flex; align-items: center; gap: 0.5rem; min-width: 0; padding: 0.4rem 0.65rem; border: 1px solid var(--border); border-radius: var(--radius); cursor: pointer }
label:hover { background: var(--secondary) }
label:has(:checked) { background: var(--selected); border-color: transparent }
input { margin: 0 }
.face { display: none }
.name { overflow: hidden; text-overflow: ellipsis; white-space: nowrap }

@media (min-width: 56rem) {
  .group { position: sticky; top: 4.5rem }
  .coworkers { display: grid; grid-template-columns: minmax(0, 1fr); gap: 0.2rem; max-height: 62vh; overflow-y: auto }
  label { border-color: transparent }
  .face { display: inline-grid }
}
