.heading { display: flex; flex: 1 1 18rem; align-items: center; gap: 1rem; --tile-size: 2rem }
.legend { display: flex; flex-wrap: wrap; gap: 0.1rem 1rem; padding-bottom: 0.75rem; border-bottom: 1px solid var(--border); font-size: 0.85rem }
.legend strong { flex: 1 0 16rem }
.taken-off { border-style: dashed; background: none; box-shadow: none }
