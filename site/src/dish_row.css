.dish { display: flex; align-items: center; gap: 0.5rem 1.25rem }
.about { flex: 1 1 0; min-width: 0; overflow-wrap: anywhere }
.about p { font-size: 0.875rem }
.title { display: flex; align-items: baseline; gap: 0.6rem }
.title h3 { font-size: 1.05rem }
.price { white-space: nowrap }
