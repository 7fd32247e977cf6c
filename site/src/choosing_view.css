/* The button covers its whole band. */
.depth-choice { --portrait-size: 3rem; position: absolute; inset: 0; display: flex; align-items: center; justify-content: center; gap: 0.75rem; width: auto; padding: 0 1rem 0 8rem; border-radius: 0; outline-offset: -3px; color: inherit; opacity: 1 }
.depth-choice :global(.portrait) { opacity: 0; transition: opacity 0.15s }
.depth-choice:enabled :global(.portrait) { opacity: 0.14 }
.depth-choice:enabled:hover { background: #ffffff12 }
.depth-choice:enabled:hover :global(.portrait) { opacity: 0.5 }
.depth-choice.depth-choice[aria-pressed=true] { background: color-mix(in srgb, var(--creature) 14%, transparent); box-shadow: inset 4px 0 var(--creature) }
.depth-choice.depth-choice[aria-pressed=true] :global(.portrait) { opacity: 1 }

@media (width < 36rem) {
  .depth-choice { --portrait-size: 2.5rem; justify-content: end; gap: 0.5rem; padding-left: 10rem; font-size: 0.85rem }
}
