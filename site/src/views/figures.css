.stats { display: flex; flex-wrap: wrap; gap: 0.75rem 1.5rem; margin: 0 }
.stats > div { flex: 1 0 auto }
dd:first-of-type { font-size: clamp(1.1rem, 2.3vw, 1.85rem) }

@media (max-width: 36rem) {
  .stats { display: block }
  .stats > div { display: flex; flex-direction: row; align-items: baseline; justify-content: space-between; padding-block: 0.2rem }
  dd:last-of-type { display: none }
}
