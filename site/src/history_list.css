.history { margin: 0; padding: 0; list-style: none }
.history li { position: relative; margin: 0; padding-block-end: 0.9rem; padding-inline-start: 1.25rem; overflow-wrap: anywhere }
.history p { margin: 0 }
.history p.is-deferred { content-visibility: auto; contain-intrinsic-height: auto 60em }
.history details { border: 0 }

/* Each event has a dot, and a line that runs down to the next. */
.history li::before, .history li:not(:last-child)::after { content: ""; position: absolute }
.history li::before { inset-inline-start: 0; top: 0.4em; width: 9px; height: 9px; border-radius: 50%; background: var(--status-color) }
.history li::after { inset-inline-start: 4px; top: 1.4em; bottom: 0; width: 1px; background: var(--border) }
