th:first-child { width: 10rem; vertical-align: bottom }
th :global(.picture) { width: 88%; margin-inline: auto }
