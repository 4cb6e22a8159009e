.today { display: grid; grid-template-columns: minmax(0, 1fr); gap: 1.5rem 2rem; align-items: start }
.results { --gap: 2rem }

@media (min-width: 56rem) {
  .today { grid-template-columns: 17rem minmax(0, 1fr) }
}
