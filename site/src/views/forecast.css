.forecast {
  display: flex;
  align-items: center;
  justify-content: center;
  gap: 0.15rem;
  width: 100%;
  height: 2rem;
  border: 2px solid transparent;
  border-radius: 4px;
  font-size: 0.8125rem;
  font-variant-numeric: tabular-nums;
  cursor: pointer;
}

.forecast:hover { filter: brightness(1.08) }
.repaired { border-color: var(--foreground); font-weight: 700 }
.missed { border: 2px dashed var(--foreground) }
.forecast[aria-current=true] { background: var(--foreground); color: var(--card) }
