.questions { margin: 0; padding: 0; list-style: none }
.questions > li {
  display: grid;
  grid-template: "gist freshness keep" / minmax(0, 1fr) 10.5rem 4rem;
  align-items: start;
  gap: 0.5rem 1.5rem;
  margin: 0;
  padding-block: 1rem;
}
.questions > li + li { border-top: 1px solid var(--border) }

.gist { grid-area: gist; display: grid; gap: 0.3rem; overflow-wrap: anywhere }
.gist > * { margin: 0 }
.gist h3 { font-family: var(--font-heading); font-size: 1.25rem }
.gist h3 a { color: inherit; text-decoration: none }
.gist h3 a:hover { color: var(--primary-text); text-decoration: underline }

/* An answer fades once nobody vouches for it. */
li:not(.is-fresh) .excerpt { color: var(--muted-foreground) }

.freshness { grid-area: freshness; display: grid; gap: 0.4rem }
.keep { grid-area: keep; justify-self: end }

@media (max-width: 40rem) {
  .questions > li { grid-template: "gist gist" "freshness keep" / minmax(0, 1fr) auto; align-items: center; gap: 0.25rem }
  .freshness { display: flex; align-items: center; gap: 0.5rem }
  .freshness :global(.time-left) { width: 2.5rem }
}
