@import "stet/look";

@palette { color: #2f7d4f; gray: warm }

:root {
  --font-size: 15px;
  --font-heading: "Iowan Old Style", Charter, Georgia, "Liberation Serif", serif;
}

.shell > main { max-width: 68rem }
.brand { font-family: var(--font-heading); font-size: 1.3rem }
.brand svg { color: var(--primary-text) }
h1 { font-size: 2rem; overflow-wrap: anywhere }
h2 { font-size: 1.3rem }

.short-form { max-width: 28rem }
.sign-in { width: 100%; max-width: 24rem; margin-inline: auto }
.signed-out { visibility: hidden }
.sign-in-again { width: 26rem; border: 0; background: none; box-shadow: none }
.sign-in-again[open] { display: grid; gap: 1rem }
.sign-in-again > .row { order: -1 }
.sign-in-again::backdrop { background: var(--background) }
fieldset[name=code] { display: contents }
