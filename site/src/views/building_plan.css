.portrait { width: 5rem; padding: 0.25rem; border-radius: 10px; background: light-dark(#d3e0ab, #66795a) }
th:first-child { width: 10rem; vertical-align: bottom }
th :global(.picture) { width: 88%; margin-inline: auto }
