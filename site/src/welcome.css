.welcome {
  display: grid;
  grid-template-columns: minmax(0, 28rem) 24rem;
  place-content: center;
  gap: 1.5rem 5rem;
  min-height: 100dvh;
  padding: 1.5rem;
}
.welcome h1 { font-size: 2.4rem }
.welcome h1 :global(svg) { display: block; width: 3rem; height: 3rem; margin-bottom: 0.75rem; color: var(--primary-text) }
.entry { grid-area: 1 / 2 / span 2; align-self: center }

.how-it-works { display: grid; gap: 1rem; align-content: start }
.how-it-works > * { margin: 0; line-height: 1.6 }

@media (max-width: 56rem) {
  .welcome { grid-template-columns: minmax(0, 24rem) }
  .entry { grid-area: auto }
}
