.grants { display: grid; grid-template-columns: repeat(auto-fill, minmax(min(19rem, 100%), 1fr)); gap: 1rem }
.grant { display: flex; flex-direction: column; gap: 0.6rem; padding: 1rem; border: 1px solid var(--border); border-radius: 10px }
.grant header { display: flex; align-items: center; gap: 0.75rem }
h3 { margin: 0; font-size: 1.2rem; overflow-wrap: anywhere }
progress { width: 100% }
ul { margin: 0; padding: 0; list-style: none }
li { display: flex; align-items: baseline }
li .number { margin-inline-start: auto; padding-inline-start: 0.75rem }
footer { margin-top: auto }
