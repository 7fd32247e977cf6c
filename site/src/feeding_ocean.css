.layer { display: flex; flex-wrap: wrap; align-items: center; gap: 0.5rem 1rem }
ol { display: flex; flex-wrap: wrap; align-items: center; margin: 0; padding: 0; list-style: none }
li { margin: 0 }

/* A deeper row arrives a little later, so the snow is seen to sink. */
.pieces { gap: 0.5rem 0.3em; font-size: var(--flake-size) }
.pieces li { display: grid; justify-items: center; align-self: stretch; align-content: center; animation: sink 0.5s var(--sinking-time) ease-out backwards }
.pieces:has(small) li { grid-template-rows: 1fr 1rem; align-items: center }
.pieces small { color: #dcecf5; font-size: 0.72rem; line-height: 1rem }
.pieces button { padding: 0; border-radius: 50%; font: inherit; transition: translate 0.12s }
.pieces button:hover { translate: 0 -3px }
.pieces button :global(.flake) { outline: 3px solid var(--primary); outline-offset: -2px }
.pieces button[aria-pressed=true] :global(.flake) { outline-color: #fff; background: var(--primary) }

/* The eater's picture only reaches into the gaps around its piece. */
.eaten { --portrait-size: 1.25em; position: relative }
.eaten :global(.flake.flake), .foreseen :global(.flake.flake) { background: #06152466; box-shadow: none }
.eaten :global(.flake) { border: 2px solid var(--creature); color: var(--creature) }
.eaten :global(.portrait) { position: absolute; top: -0.4rem; right: -0.25em; padding: 1px; border-radius: 50%; background: #0a1826 }
.foreseen { --sinking-time: 0s }
.foreseen :global(.flake) { border: 2px dashed #ffffffa8; color: #fff }
.famine { margin: 0; color: #dcecf5; font-style: italic }

.divers { --portrait-size: 2.6rem; justify-content: end; gap: 0.25rem; margin-inline-start: auto }
.divers li { display: flex; align-items: center; gap: 0.4rem; padding: 0.15rem 0.5rem; border-radius: 0.75rem }
.divers span { display: grid; line-height: 1.25 }
.divers strong { max-width: 7rem; overflow: hidden; text-overflow: ellipsis; white-space: nowrap }
.divers small { color: var(--creature) }
.divers .is-next { background: #06152499; box-shadow: 0 0 0 1px var(--creature) }
.is-next :global(.portrait) { animation: bob 1.2s ease-in-out infinite alternate }

@keyframes bob { from { translate: 0 2px } to { translate: 0 -2px } }

@media (width < 36rem) {
  .divers { --portrait-size: 2rem }
}

@media (prefers-reduced-motion: reduce) {
  .pieces li, .is-next :global(.portrait) { animation: none }
}
