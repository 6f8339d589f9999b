.topic { white-space: nowrap; text-decoration: none }
.topic:hover { text-decoration: underline }

.topic-picker { display: flex; flex-wrap: wrap; gap: 0.4rem }
.topic-picker [aria-pressed=true] { background: var(--primary); color: var(--primary-foreground) }
.topic-picker [aria-pressed=true] span { color: inherit }
