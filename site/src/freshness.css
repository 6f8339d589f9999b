.status-badge { color: var(--status-text); background: var(--status-tint) }

.time-left { height: 6px; border-radius: 3px; background: var(--status-tint); overflow: hidden }
.time-left > div { height: 100%; border-radius: inherit; background: var(--status-color); transition: width 0.6s }

.ladder { display: flex; align-items: end; gap: 4px; margin: 0; padding: 0; list-style: none }
.ladder li { flex: 1; display: grid; gap: 4px; margin: 0; text-align: center; font-size: 0.8rem; color: var(--muted-foreground) }
.ladder span { border-radius: 3px 3px 0 0; background: var(--border); transition: background-color 0.6s }
.ladder .reached span { background: var(--status-color) }
.ladder [aria-current] { color: var(--foreground); font-weight: 600 }
