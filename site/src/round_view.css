.round { display: grid; grid-template-columns: minmax(0, 1fr); gap: 0.75rem }
h2 { margin: 0; font: 600 1.6rem var(--font-heading) }
header { display: flex; flex-wrap: wrap; align-items: center; justify-content: space-between; gap: 0.25rem 1rem }
header :global([role=tablist]) { gap: 0; max-width: 100%; margin: 0 }
header :global([role=tab]) { justify-content: center; min-width: 1.8rem; padding-inline: 0 }
.round[role=tabpanel] { margin: 0; padding: 0 }
