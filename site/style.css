@import "stet/look";

@palette { color: #2f7d4f; gray: warm }

:root {
  --font-size: 15px;
  --font-heading: "Iowan Old Style", Charter, Georgia, "Liberation Serif", serif;
}

.brand { font-family: var(--font-heading); font-size: 1.3rem }
h1 { font-size: clamp(1.6rem, 5vw, 2rem); overflow-wrap: anywhere }
h2 { font-family: var(--font-heading); font-size: 1.4rem }
form > footer { border: 0; padding-top: 0; margin-top: 0 }

/* Each status has a color, which the badges and drawings inside it use. */
.is-open { --status-color: #3f7fd0; --status-text: light-dark(#1f5aa6, #94bdf2) }
.is-fresh { --status-color: #3c9a5f; --status-text: light-dark(#1f6b3d, #82d4a0) }
.is-stale { --status-color: #d9992b; --status-text: light-dark(#82540a, #eec273) }
.is-reopened { --status-color: #d65745; --status-text: light-dark(#a53222, #f5a295) }
.is-ended { --status-color: #8a68b8; --status-text: light-dark(#603d91, #c6adea) }
.is-open, .is-fresh, .is-stale, .is-reopened, .is-ended { --status-tint: color-mix(in srgb, var(--status-color) 15%, transparent) }

/* A screen with a main column and a narrow one beside it. */
.with-aside { display: grid; grid-template-columns: minmax(0, 1fr) 18rem; gap: 3rem; align-items: start }
.with-aside > * { --gap: 1.25rem; min-width: 0 }
.with-aside > aside { font-size: 0.93em }
.with-aside > aside h2 { font-size: 1.2rem }
.with-aside > aside > h2 { margin-bottom: -0.5rem }
.with-aside > * > h2:not(:first-child) { margin-top: 0.75rem }
@media (max-width: 56rem) {
  .with-aside { grid-template-columns: minmax(0, 1fr); gap: 2rem }
}

.callout { --gap: 0.75rem; padding: 1rem; border-radius: var(--radius); background: var(--status-tint) }
.callout .row { --gap: 0.5rem }
.callout :is(button, .button):not(.primary, :hover) { background: var(--card) }

.reply { display: grid; grid-template-columns: auto minmax(0, 1fr); gap: 0.75rem; align-items: start }
.reply + .reply { border-top: 1px solid var(--border); padding-top: 1.25rem }
.reply .row:empty, .end-date:empty { display: none }
.reply .stack, .reply .row { --gap: 0.5rem }

[role=tabpanel] > .empty { margin-top: 1rem }
.to-do { gap: 0 }
.to-do h2 { font: 600 1rem var(--font-sans); color: var(--primary-text) }
@media (min-width: 48rem) {
  nav .count { border-radius: 1em; background: var(--primary); color: var(--primary-foreground) }
}

.similar { --gap: 0.3rem; overflow-wrap: anywhere }
.similar a { font-weight: 600 }
.topics-field { --gap: 0.375rem }
.wide-dialog { width: 40rem }
.short-form { max-width: 28rem }
.sign-in { width: 100%; max-width: 24rem; margin-inline: auto }
.signed-out { visibility: hidden }
.sign-in-again { width: 26rem; border: 0; background: none; box-shadow: none }
.sign-in-again[open] { display: grid; gap: 1rem }
.sign-in-again > .row { order: -1 }
.sign-in-again::backdrop { background: var(--background) }
fieldset[name=code] { display: contents }
