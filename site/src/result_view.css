.result { display: grid; grid-template-columns: minmax(0, 1fr); gap: 1rem }
hgroup { display: grid; justify-items: center; text-align: center; overflow-wrap: anywhere }
h2 { font: 600 1.75rem var(--font-heading) }
.winners { --portrait-size: 5.5rem; display: flex; flex-wrap: wrap; justify-content: center }
.winners span { display: flex; padding: 1.25rem; margin-block: -0.75rem; background: radial-gradient(closest-side, color-mix(in srgb, var(--creature) 35%, transparent), transparent) }
.player { --portrait-size: 1.6rem; display: flex; align-items: center; gap: 0.5rem }
.again { justify-content: center }
