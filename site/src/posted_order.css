.posted-order { --portrait-size: 1.4rem; display: flex; flex-wrap: wrap; align-items: center; gap: 0.35rem 0.75rem; font-size: 0.85rem }
ol { display: flex; flex-wrap: wrap; gap: 0.35rem; margin: 0; padding: 0; list-style: none; counter-reset: place }
li { display: flex; align-items: center; gap: 0.3rem; margin: 0; padding: 0.15rem 0.6rem; border: 1px solid var(--border); border-radius: 1rem; background: var(--card); overflow-wrap: anywhere; counter-increment: place }
li::before { content: counter(place); color: var(--muted-foreground) }
li.me { border-color: var(--primary) }
.sealed { display: flex; color: var(--primary-text) }
.sealed :global(svg) { width: 0.8rem; height: 0.8rem }
