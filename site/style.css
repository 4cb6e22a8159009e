@import "stet/look";

/* The build works out the page's colors, for light and dark, from this paprika red. */
@palette { color: #c2410c; gray: warm }

:root {
  --font-heading: "Iowan Old Style", "Palatino Linotype", Palatino, Georgia, serif;
  --font-size: 15px;
  --radius: 10px;
}

h1, h2, h3 { font-family: var(--font-heading); overflow-wrap: anywhere }
h1 { font-size: 2.1rem }
h2 { margin: 0; font-size: 1.4rem }
h3 { margin: 0; font-size: 1.2rem }
.list > li { align-items: center; column-gap: 0.85rem }
.list > li > div { overflow-wrap: anywhere }
.list .invitation { white-space: normal }
/* A long list of dishes scrolls by itself, so that the question opens at its warning. */
[role=alertdialog] h2 + p { max-height: 55vh; margin-top: 0.5rem; overflow-y: auto; overflow-wrap: anywhere; white-space: pre-line }

.facts { display: flex; margin: 0; flex-wrap: wrap; align-items: center; gap: 0.1rem 0.9rem; color: var(--muted-foreground); font-size: 0.875rem }
.facts > span { display: inline-flex; align-items: center; gap: 0.3rem }
.pair { display: grid; grid-template-columns: 2fr 1fr; gap: 1rem }
.menu-text { min-height: 12rem }
.weekdays { display: grid; grid-template-columns: repeat(auto-fill, minmax(7rem, 1fr)); gap: 0.4rem }
.with-aside { display: grid; grid-template-columns: minmax(0, 1fr); gap: 2rem; align-items: start }
@media (min-width: 56rem) { .with-aside { grid-template-columns: minmax(0, 1fr) 21rem } }
.me { display: flex; align-items: center; gap: 0.5rem; color: inherit; text-decoration: none }

.sign-in { width: 100%; max-width: 24rem; margin-inline: auto }
.sign-in hgroup { text-align: center }
.sign-in .spread { margin-bottom: 0.5rem; font-size: 2.2rem }
.signed-out { visibility: hidden }
.sign-in-again { width: 26rem; border: 0; background: none; box-shadow: none }
.sign-in-again[open] { display: grid; gap: 1rem }
.sign-in-again > .row { order: -1 }
.sign-in-again::backdrop { background: var(--background) }
fieldset[name=code] { display: contents }
