/* Only the list scrolls, so that what follows from it stays in sight beside the buttons. */
.content { flex-direction: column; min-height: 0 }
.work { display: grid; gap: 0.75rem; min-height: 6rem; margin-inline: -0.25rem; padding-inline: 0.25rem; overflow-y: auto }
.result { display: grid; flex: none; gap: 0.5rem; max-height: 30dvh; padding-top: 0.75rem; border-top: 1px solid var(--border); overflow-y: auto }

fieldset { display: grid; gap: 0.35rem; min-width: 0; margin: 0 }
legend { font-weight: 600; overflow-wrap: anywhere }

.sum { display: grid; grid-template-columns: minmax(0, 1fr) 9rem; align-items: center; gap: 0.15rem 0.75rem; overflow-wrap: anywhere }
.sum > input { width: 100%; min-width: 0; text-align: end; font-variant-numeric: tabular-nums }
.field-error { grid-column: 1 / -1; text-align: end }
.alert { overflow-wrap: anywhere }
ul { display: grid; gap: 0.25rem; margin: 0; list-style: none; overflow-wrap: anywhere }
li { margin: 0 }
