.years { display: grid; grid-template-columns: auto repeat(15, minmax(3.1rem, 1fr)); overflow-x: auto; padding: 3px }

.year {
  display: grid;
  grid-template-rows: 8.5rem repeat(4, 1.5rem);
  grid-template-columns: 100%;
  align-items: center;
  gap: 0;
  padding: 0.4rem 0.25rem 0.2rem;
  border-radius: 8px;
  font-size: 0.8125rem;
  font-variant-numeric: tabular-nums;
  text-align: center;
}

button.year { cursor: pointer }
button.year:hover { background: var(--muted) }
.year[aria-pressed=true] { box-shadow: inset 0 0 0 2px var(--primary) }
.names { padding-inline: 0 0.6rem; text-align: start; white-space: nowrap }
.names, .weeks, .open { color: var(--muted-foreground) }
.too-few { color: var(--critical); font-weight: 700 }

.bar { position: relative; height: 100% }
.bar > span { position: absolute; inset: 0 8%; display: flex; flex-direction: column-reverse }
.bar > .spent { inset-inline: 20% }
.bar i { flex: none; transition: height 0.3s }

.budget { background: light-dark(#e9e3d7, #37332e) }
.grant { background: color-mix(in srgb, var(--grant) 45%, transparent) }
[data-spent-on=tar] { background: var(--tar) }
[data-spent-on=turf] { background: var(--turf) }
[data-spent-on=timber] { background: var(--timber) }
[data-spent-on=scaffold] { background: var(--scaffold) }
