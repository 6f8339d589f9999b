.writing { display: grid; grid-template-columns: minmax(0, 1fr); gap: 0.75rem }
.writing > :global(*) { margin: 0 }
.writing p { white-space: pre-wrap; overflow-wrap: anywhere; line-height: 1.6 }
