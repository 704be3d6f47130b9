.budgets { display: grid; grid-template-columns: minmax(0, 1fr); align-items: start; gap: 1rem }

@media (min-width: 60rem) {
  .budgets { grid-template-columns: minmax(0, 2fr) minmax(0, 1fr) }
}
