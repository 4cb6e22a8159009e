.dish { margin-inline-end: 0.5rem }
.favorite { font-weight: 600 }
.own-stars { display: flex; justify-content: end }
