.prompt { position: sticky; top: 0.25rem; z-index: 2; display: flex; align-items: center; justify-content: space-between; gap: 0.75rem; min-height: 4.25rem; padding: 0.6rem 1rem; border: 1px solid var(--border); border-radius: 1rem; outline: 0; background: var(--card); overflow-wrap: anywhere }
.prompt.my-move { border-color: var(--primary); box-shadow: 0 0 1.25rem color-mix(in srgb, var(--primary) 25%, transparent) }
.prompt > :global(button) { flex: none }
h2, p { margin: 0 }
