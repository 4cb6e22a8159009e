.tile { display: grid; flex: none; place-items: center; width: 1.9em; height: 1.9em; border: 1px solid var(--border); border-radius: 50%; background: var(--card); font-size: var(--tile-size, 1.4rem); line-height: 1 }
