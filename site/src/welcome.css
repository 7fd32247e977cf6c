.welcome { display: grid; grid-template-columns: minmax(0, 1fr) 24rem; align-items: center; align-content: center; gap: 2rem 4rem; max-width: 64rem; min-height: 95dvh; margin-inline: auto; padding: 1.5rem 1rem }
h1 { font-size: clamp(2rem, 5vw, 3.25rem); line-height: 1.1 }
.pitch { color: var(--muted-foreground); font-size: 1.15rem }
.scene { --portrait-size: 4.2em; display: grid; gap: 0.75em; padding: 1.25em; border-radius: 1rem; background: linear-gradient(#176d94, #0d3f68 45%, #090f2e); font-size: clamp(0.7rem, 2.8vw, 1.1rem) }
.scene > div { display: flex; align-items: center; gap: 0.3em }
.scene :global(.portrait) { margin-inline-start: auto }

@media (width < 56rem) {
  .welcome { grid-template-columns: minmax(0, 1fr) }
  .scene { display: none }
}
