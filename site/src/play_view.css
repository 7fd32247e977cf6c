.stage { display: grid; grid-template-columns: minmax(0, 1fr); gap: 0.75rem }
h1 { margin: 0 }
header { display: flex; flex-wrap: wrap; align-items: center; justify-content: space-between; gap: 0.25rem 1rem }
header :global([role=tablist]) { gap: 0; max-width: 100%; margin: 0 }
header :global([role=tab]) { justify-content: center; min-width: 1.5rem; padding-inline: 0.3rem }
.stage[role=tabpanel] { margin: 0; padding: 0 }
