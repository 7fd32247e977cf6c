.standings { display: grid; gap: 0.75rem; width: 100%; margin: 0; padding: 0; list-style: none }
li { display: grid; grid-template-columns: auto minmax(0, 1fr) auto; align-items: center; gap: 0 0.6rem; margin: 0; overflow-wrap: anywhere }
li > :global(.portrait) { grid-row: span 2 }
b { font-size: 1.25rem }
.bar { grid-column: 2 / -1; min-width: 0.3rem; height: 0.3rem; border-radius: 1rem; background: var(--creature); transition: width 0.6s }
.tally { grid-column: 2 / -1; margin: 0.25rem 0 0; font-size: 0.8rem; line-height: 1.35 }
.tally span { white-space: nowrap }
