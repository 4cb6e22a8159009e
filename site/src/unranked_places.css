h3 a { color: inherit }
h3 a:not(:hover) { text-decoration: none }
.reason { margin-top: 0.15rem; font-size: 0.9rem }
