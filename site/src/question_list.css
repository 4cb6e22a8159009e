.questions { display: grid; gap: 0.5rem; margin: 0; list-style: none }
li { display: flex; flex-wrap: wrap; justify-content: space-between; align-items: center; gap: 0.25rem 1rem }
h3 { flex: 1 1 16rem; min-width: 0 }
