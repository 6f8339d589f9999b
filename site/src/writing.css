.writing { display: grid; grid-template-columns: minmax(0, 1fr); gap: 0.75rem }
.writing > :global(*) { margin: 0 }
.writing p { white-space: pre-wrap; overflow-wrap: anywhere; line-height: 1.6 }
.writing pre { margin: 0; border: 0; border-radius: 0; background: none; white-space: pre-wrap; overflow-wrap: anywhere }
.writing pre code { padding: 0; background: none; font: inherit }

/* Until it's laid out, its height is guessed from its length. */
.writing.is-deferred { content-visibility: auto; contain-intrinsic-height: auto calc(var(--length) * 0.03em); overflow-clip-margin: 4px }
