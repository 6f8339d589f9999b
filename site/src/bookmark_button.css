.bookmark { color: var(--muted-foreground); font-variant-numeric: tabular-nums }
.bookmark[aria-pressed=true] { color: var(--primary-text) }
.bookmark[aria-pressed=true]:not(:hover) { background: none }
.bookmark[aria-pressed=true] :global(svg) { fill: currentColor }
