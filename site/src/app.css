.page { max-width: 80rem; margin-inline: auto; padding: 1.25rem clamp(0.75rem, 3vw, 2rem) 7rem }
.section { padding: 0 }
.page, main, .section { display: grid; grid-template-columns: minmax(0, 1fr); gap: 1rem }

header { display: flex; flex-wrap: wrap; align-items: end; justify-content: space-between; gap: 0.5rem 1rem }
h1 { margin: 0; font-size: clamp(1.4rem, 4vw, 2rem); overflow-wrap: anywhere }

.product {
  margin: 0;
  color: var(--primary-text);
  font-size: 0.75rem;
  font-weight: 600;
  letter-spacing: 0.12em;
  text-transform: uppercase;
}
