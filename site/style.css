@import "stet/look";

@palette { color: #8c3f22; gray: warm }

:root {
  --font-heading: "Iowan Old Style", "Palatino Linotype", Palatino, Charter, Georgia, serif;
  --radius: 8px;

  --sound: light-dark(#b5d19a, #44643a);
  --worn: light-dark(#ece0a2, #7a7038);
  --poor: light-dark(#eeac6a, #a5622a);
  --critical: light-dark(#c4372b, #e2574a);

  --tar: light-dark(#46342b, #b7a398);
  --turf: light-dark(#4e8437, #7fb565);
  --timber: light-dark(#b9792f, #dba560);
  --scaffold: light-dark(#aaa59b, #6f6b64);
  --grant: light-dark(#33709f, #78b0dc);
}

h1, h2, h3 { font-family: var(--font-heading); letter-spacing: -0.01em }

.legend {
  display: flex;
  flex-wrap: wrap;
  gap: 0.25rem 1.1rem;
  margin: 0;
  padding: 0;
  list-style: none;
  color: var(--muted-foreground);
  font-size: 0.8125rem;
}

.legend li { display: flex; align-items: center; gap: 0.35rem; margin: 0 }
.swatch { width: 0.8rem; height: 0.8rem; border-radius: 3px }

.panel {
  display: grid;
  grid-template-columns: minmax(0, 1fr);
  align-content: start;
  gap: 0.75rem;
  padding: 1rem;
  border: 1px solid var(--border);
  border-radius: 14px;
  background: var(--card);
}

.panel > header { display: flex; flex-wrap: wrap; align-items: center; justify-content: space-between; gap: 0.5rem 1rem }
.panel hgroup { flex: 1 1 18rem }
.panel h2 { margin: 0; font-size: 1.3rem }
.panel p { margin: 0 }

[data-grade=sound] { background: var(--sound) }
[data-grade=worn] { background: var(--worn) }
[data-grade=poor] { background: var(--poor) }
[data-grade=critical] { background: #c4372b; color: white }

.toasts { width: min(34rem, 100vw - 2rem) }

/* A toast that can be withdrawn has to have a button. One with no label isn't shown, nor its key. */
.toast > button:empty, .toast > button:empty + kbd { display: none }

td .link { white-space: nowrap }

.by-year td.year-cell { padding: 1px }
.by-year td { height: auto; padding-block: 0; border: 0 }
.by-year th:nth-last-child(-n + 15) { width: auto !important; padding-inline: 0; text-align: center }

dialog.wide { width: min(68rem, 100vw - 1rem); max-width: none; margin-top: min(4vh, 2rem); max-height: calc(100dvh - min(8vh, 4rem)) }
dialog.year-end[open] { display: flex; flex-direction: column; width: min(42rem, 100vw - 1rem); max-width: none; margin-top: min(4vh, 2rem); max-height: calc(100dvh - min(8vh, 4rem)) }
dialog .content { display: grid; grid-template-columns: minmax(0, 1fr); gap: 1rem }
dialog.year-end .content { display: flex; gap: 0.75rem }
dialog .content :is(h2, h3, p) { margin: 0 }
dialog .content > header { display: flex; align-items: center; gap: 0.5rem 1rem }
dialog .content > header > :is(hgroup, h2) { flex: 1; min-width: 0; overflow-wrap: anywhere }
dialog h2 { font-size: 1.5rem }
dialog.confirm p { white-space: pre-line; overflow-wrap: anywhere }

.fields { display: grid; grid-template-columns: repeat(auto-fit, minmax(8.5rem, 1fr)); align-items: start; gap: 0.75rem }
.fields :is(input, select), [role=combobox] { width: 100%; min-width: 0 }

dialog h3 { font-size: 1.2rem }
[role=grid] :is(td, th) { padding-inline: 0.6rem }

/* A sheet scrolls itself into view when it's pressed, which would move another row under the
   pointer. With these margins it already fills the window, so the page stays still. */
.cells:active, .cells:active table { scroll-margin-block: 100vh }

/* A sheet's foot may be below the window, so what it says there stays in sight. */
.grid-news:not(:empty) { position: sticky; bottom: 0.5rem; z-index: 3; background: var(--card); box-shadow: 0 0 0 0.7rem var(--card) }

.portrait { flex: none; width: 5rem; padding: 0.25rem; border-radius: 10px; background: light-dark(#d3e0ab, #66795a) }

@media (max-width: 36rem) {
  .toolbar { gap: 0 }
  .toolbar .ghost:not(.icon) { padding-inline: 0.4rem }
  dialog.wide { padding: 1rem }

  /* The names give way, so that some years show beside them. */
  .by-year th:nth-last-child(n + 16) { width: 5.5rem !important }
  .by-year td:not(.year-cell), .by-year .link { font-size: 0.75rem; line-height: 1.15; white-space: normal }
}
