.village {
  overflow: hidden;
  border: 1px solid var(--border);
  border-radius: 14px;
  background: var(--card);
  --meadow: light-dark(#d3e0ab, #66795a);
}

.controls { display: flex; flex-wrap: wrap; align-items: center; gap: 0.6rem 1.5rem; padding: 0.65rem 1rem }
.player { min-width: 9.5rem }
.slider { display: flex; flex: 1 1 9rem; align-items: center; gap: 0.6rem }
.slider input { flex: 1; width: 0; min-width: 0 }

.sky { position: relative; background: linear-gradient(light-dark(#cde3ee, #17243a), light-dark(#f7f0dc, #4b4a5e)) }
.sky svg { display: block; width: 100%; height: 7rem }
.far { fill: light-dark(#a9bccb, #39465e) }
.snow { fill: light-dark(#fff, #aab6cc) }
.near { fill: light-dark(#8fae93, #34493f) }
.spruce { fill: light-dark(#4f7859, #22362b) }
.meadow { fill: var(--meadow) }

.caption { position: absolute; inset: 0.6rem 1rem auto; display: flex; flex-wrap: wrap; align-items: baseline; gap: 0 0.9rem; margin: 0 }
.caption strong { font: 700 2.5rem/1.1 var(--font-heading); font-variant-numeric: lining-nums tabular-nums }
.caption span { font-weight: 500 }

.bare { display: grid; justify-items: center; gap: 0.5rem; padding: 3rem 1rem; background: var(--meadow) }

.hillside {
  display: flex;
  flex-wrap: wrap;
  justify-content: center;
  row-gap: 0.6rem;
  margin: -1px 0 0;
  padding: 0 1rem 1rem;
  list-style: none;
  background: linear-gradient(var(--meadow), light-dark(#bcd392, #566b4b));
}

.hillside li { width: calc(100% / var(--per-row, 15) - 0.1px); margin: 0 }
.hillside li:nth-child(4n + 2) { translate: 2px -6px }
.hillside li:nth-child(7n + 3) { translate: -2px 4px }
.hillside:not(:has(li:nth-child(17))) { --per-row: 8 }

.hillside button { position: relative; display: block; width: 100%; padding: 0 2px; border-radius: 10px; cursor: pointer }
.hillside button:hover { background: #ffffff59 }

.closed {
  position: absolute;
  inset: auto auto -0.5rem 50%;
  translate: -50%;
  padding: 0 0.3rem;
  border-radius: 3px;
  background: #33241a;
  color: #fff6e2;
  font-size: 0.625rem;
  line-height: 1.4;
  white-space: nowrap;
}

.legend { padding: 0.25rem 1rem 0.5rem }
.legend .hint { margin-inline-start: auto; color: var(--foreground) }
.legend span { width: 2.4rem; margin-top: -0.5rem }

@media (max-width: 60rem) { .hillside { --per-row: 10 } }

@media (max-width: 36rem) {
  .sky { padding-top: 2.75rem }
  .hillside { --per-row: 6; padding-inline: 0.5rem }
  .hillside:not(:has(li:nth-child(17))) { --per-row: 4 }
}
