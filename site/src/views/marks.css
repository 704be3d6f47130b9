.condition { display: inline-block; min-width: 2.2rem; border-radius: 4px; font-variant-numeric: tabular-nums; text-align: center }
.pin { margin-inline-start: 0.3rem; color: var(--grant) }
