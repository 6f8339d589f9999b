.open-challenge { display: grid; grid-template-columns: minmax(0, 1fr) auto; align-items: center; gap: 1rem; overflow-wrap: anywhere }
.open-challenge .stack { --gap: 0.25rem; margin: 0 }
.stats { grid-template-columns: repeat(4, 1fr) }
