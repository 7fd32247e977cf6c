/* The button stays under the pointer as the seats fill, and no seat takes its place when it goes. */
.seats-heading { display: flex; align-items: center; justify-content: space-between; gap: 0.5rem; min-height: 2.75rem }
.seats-heading h2 { margin: 0 }
.seats-heading button { flex: none }

.seats { display: grid; grid-template-columns: repeat(auto-fill, minmax(min(9.5rem, 45%), 1fr)); gap: 0.75rem; margin: 0; padding: 0; list-style: none }
.seats li { --portrait-size: 4rem; position: relative; display: grid; justify-items: center; align-content: start; margin: 0; padding: 1rem 0.5rem 0.75rem; border-radius: var(--radius); background: radial-gradient(circle at 50% 35%, color-mix(in srgb, var(--creature) 22%, transparent), transparent 60%), var(--background); text-align: center; overflow-wrap: anywhere }
.seats strong { margin-top: 0.4rem }
.seats button { position: absolute; top: 0.25rem; right: 0.25rem }

.creatures { --portrait-size: 2.75rem; display: grid; grid-template-columns: repeat(8, 1fr); gap: 0.4rem }
.creatures button { display: grid; justify-items: center; gap: 0.25rem; padding: 0.6rem 0; border: 1px solid transparent; border-radius: var(--radius); font-size: 0.8rem }
.creatures button:enabled:hover { background: var(--muted) }
.creatures button:disabled { opacity: 0.3 }
.creatures button[aria-pressed=true] { border-color: var(--creature); background: var(--muted) }

.code { padding: 0.75rem; border-radius: var(--radius); background: var(--background); color: var(--primary-text); font: 600 1.6rem ui-monospace, monospace; letter-spacing: 0.08em; text-align: center; user-select: all }

/* Inviting people comes first, so it doesn't go below everything else. */
@media (width < 56rem) {
  aside { order: -1 }
}

@media (width < 44rem) {
  .creatures { grid-template-columns: repeat(4, 1fr) }
}
