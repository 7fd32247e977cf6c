.steps { display: grid; grid-template-columns: repeat(auto-fit, minmax(14rem, 1fr)); gap: 0.75rem; margin-bottom: 1rem; padding: 0; list-style: none; counter-reset: step }
.steps li { margin: 0; padding: 1rem; counter-increment: step }
.steps h2 { margin-bottom: 0.4rem }
.steps h2::before { content: counter(step); margin-inline-end: 0.5rem; color: var(--primary-text) }
.practice { display: grid; grid-template-columns: minmax(0, 1fr); gap: 0.75rem }
.depth-picker { flex-wrap: nowrap }
.depth-picker select { flex: 1 }
