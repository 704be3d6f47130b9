.part { padding-top: 0.75rem; border-top: 1px solid var(--border) }
.part button { margin-top: 1.6rem }

@media (min-width: 60rem) {
  .part { grid-template-columns: 2fr 1.5fr repeat(4, 1fr) auto }
}
