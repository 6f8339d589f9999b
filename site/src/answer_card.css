.answer {
  display: grid;
  grid-template-columns: minmax(0, 1fr);
  gap: 1rem;
  padding: 1.25rem;
  border: 1px solid var(--border);
  border-top: 4px solid var(--status-color);
  border-radius: var(--radius);
  background: var(--card);
}
.answer > :global(*) { margin: 0 }
.answer h2 { flex: none; margin: 0 }
.answer .row { --gap: 0.6rem }

/* This is meant to look like the date that's stamped on a jar. */
.stamp {
  padding: 0.15rem 0.55rem;
  border: 1.5px solid;
  border-radius: 4px;
  color: var(--status-text);
  font: 600 0.75rem/1.5 ui-monospace, monospace;
  letter-spacing: 0.04em;
  text-transform: uppercase;
  rotate: -1.5deg;
}

.shelf-life { --gap: 0.75rem }
.shelf-life p { color: var(--muted-foreground) }

@media (max-width: 40rem) {
  .answer .end { margin-inline-start: 0 }
}
