.stats { margin: 0 }
dd:first-of-type { font-size: 1.25rem }
ul { display: grid; gap: 0.25rem; margin: 0; padding: 0; list-style: none; overflow-wrap: anywhere }
li { margin: 0 }
.badge { margin-inline-start: 0.5rem }
