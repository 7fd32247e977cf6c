.steps { display: grid; grid-template-columns: repeat(auto-fit, minmax(14rem, 1fr)); gap: 0.75rem; margin-bottom: 1rem; padding: 0; list-style: none; counter-reset: step }
.steps li { margin: 0; padding: 1rem; counter-increment: step }
.steps h2 { margin-bottom: 0.4rem }
.steps h2::before { content: counter(step); margin-inline-end: 0.5rem; color: var(--primary-text) }
.weather { display: grid; grid-template-columns: repeat(auto-fit, minmax(max(16rem, 40%), 1fr)); gap: 0.4rem 2.75rem; margin-block: 0 1rem; padding: 1rem }
.weather h2 { grid-column: 1 / -1 }
.weather :is(h2, p) { margin: 0 }
.practice { display: grid; grid-template-columns: minmax(0, 1fr); gap: 0.75rem }
.depth-picker { flex-wrap: nowrap }
.depth-picker select { flex: 1 }
