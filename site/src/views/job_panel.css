.job { display: grid; grid-template-columns: minmax(0, 1fr); gap: 0.5rem; padding-top: 1rem; border-top: 1px solid var(--border) }
header { display: flex; flex-wrap: wrap; align-items: center; justify-content: space-between; gap: 0.5rem 1rem }
.job :global(:is(.choice, th:first-child)) { text-align: start }
.badge { margin-inline-start: 0.5rem }
.bar { display: inline-block; height: 0.6rem; margin-inline-end: 0.5rem; border-radius: 3px; background: var(--poor) }
strong { display: inline-block; min-width: 7rem }
