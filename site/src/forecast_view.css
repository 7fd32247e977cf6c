.forecast { display: flex; align-items: center; gap: 0.25rem 0.75rem; font-size: 0.85rem }
ol { display: grid; flex: 1; grid-template-columns: repeat(12, minmax(0, 1fr)); gap: 0.25rem; margin: 0; padding: 0; list-style: none }
li { display: grid; justify-items: center; margin: 0; padding: 0.2rem 0; border: 1px solid var(--border); border-radius: 0.5rem; background: var(--card); font-size: 0.75rem; line-height: 1.3 }
li > span { position: relative; display: flex; align-items: center; gap: 0.25rem; color: var(--muted-foreground) }
li[aria-current] { border-color: var(--primary); box-shadow: inset 0 0 0 1px var(--primary) }
.steady p { display: flex; align-items: center; gap: 0.35rem; margin: 0 }
.round-snow { font-size: 0.85rem }
:is(li, .steady, .round-snow) :global(svg) { width: 1rem; height: 1rem; color: var(--snow) }

.snow-light { --snow: light-dark(#46596a, #dcecf5) }
.snow-heavy { --snow: light-dark(#1763b8, #7fb5ff) }
.snow-blizzard { --snow: light-dark(#8a6100, #ffdb66) }

/* Lines of six keep each three rounds together. */
@media (width < 72rem) {
  ol { grid-template-columns: repeat(6, minmax(0, 1fr)) }
}

@media (width < 36rem) {
  .forecast:not(.steady) { flex-direction: column; align-items: stretch }
}
