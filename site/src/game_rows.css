.games { display: grid; grid-template-columns: minmax(0, 1fr); gap: 0.5rem; margin: 0; padding: 0; list-style: none }
li { margin: 0 }
a { display: grid; grid-template-columns: minmax(0, 1fr) auto 7rem; align-items: center; gap: 0.25rem 1rem; padding: 0.75rem 1rem; color: inherit; text-decoration: none }
a:hover, a:has(.primary) { border-color: var(--primary) }
.about { display: grid; overflow-wrap: anywhere }
.crowd { --portrait-size: 1.9rem; display: flex; gap: 0.15rem }
.badge { justify-self: end }
.badge.primary { background: var(--primary); color: var(--primary-foreground); font-weight: 600 }

@media (width < 40rem) {
  a { grid-template-columns: minmax(0, 1fr) auto }
  .crowd { grid-row: 2; grid-column: 1 / -1 }
}
