.ocean { --flake-size: 1.05rem; position: relative; overflow: hidden; isolation: isolate; border: 1px solid var(--border); border-radius: 1rem; background: linear-gradient(#176d94, #12587f 18%, #0d3f68 36%, #0b2850 54%, #090f2e 74%, #05061a); color: #fff }

/* Specks of snow drift down behind everything. */
.ocean::before {
  content: "";
  position: absolute;
  inset: -260px 0 0;
  z-index: -1;
  background:
    radial-gradient(circle at 20% 30%, #fff6 1px, transparent 2px) 0 0 / 170px 130px,
    radial-gradient(circle at 70% 60%, #fff4 1.5px, transparent 3px) 0 0 / 290px 260px,
    radial-gradient(circle at 45% 85%, #fff3 0.5px, transparent 1.5px) 0 0 / 97px 65px;
  animation: drift 30s linear infinite;
}

.band { position: relative; display: grid; grid-template-columns: 6rem minmax(0, 1fr); align-items: center; gap: 0.25rem 0.5rem; min-height: 4.25rem; padding: 0.5rem 1rem; border-top: 1px dashed #ffffff24 }
.surface { min-height: 5.25rem; border: 0; background: linear-gradient(#ffffff1a, transparent) }
.seabed { margin: 0.25rem -2rem 0; padding-inline: 3rem; border: 0; border-radius: 60% 40% 0 0 / 1.5rem 2rem 0 0; background: linear-gradient(#35304a, #1b182b) }
.depth-sunlight { --sinking-time: 0s }
.depth-twilight { --sinking-time: 0.15s }
.depth-midnight { --sinking-time: 0.3s }
.depth-abyss { --sinking-time: 0.45s }
.depth-trench { --sinking-time: 0.6s }
.label { display: grid; line-height: 1.25 }
.label strong { font: 600 1.05rem var(--font-heading) }
.label small { color: #dcecf5 }

.flakes { display: flex; flex-wrap: wrap; align-items: center; gap: 0.3em; margin: 0; padding: 0; list-style: none; font-size: var(--flake-size) }
.flakes li { margin: 0; animation: sink 0.6s ease-out backwards }
.seabed .flakes { opacity: 0.7; font-size: 0.75rem }

.flake { display: grid; place-items: center; width: 2.4em; height: 2.4em; border-radius: 52% 48% 58% 42% / 45% 55% 45% 55%; background: radial-gradient(circle at 35% 30%, #fff, #cfe6f2); box-shadow: 0 0 0.7em #ffffff4d; color: #0b2239; font-weight: 700; line-height: 1 }
li:nth-child(3n) .flake { border-radius: 44% 56% 47% 53% / 57% 45% 55% 43% }
li:nth-child(3n + 1) .flake { border-radius: 58% 42% 45% 55% / 52% 56% 44% 48% }
.flake.rich { background: radial-gradient(circle at 35% 30%, #fffdf0, #ffe08a); box-shadow: 0 0 1em #ffd96699 }

@keyframes drift { to { translate: 0 260px } }

@media (width < 36rem) {
  /* Which pieces are neighbors matters, so a row of up to 11 shrinks to stay on one line. A longer one wraps. */
  .ocean { --flake-size: clamp(0.65rem, (100vw - 4rem) / min(var(--flake-count), 11) / 2.6, 1.05rem) }
  .flake { width: 2em; height: 2em }
  .band { grid-template-columns: minmax(0, 1fr); align-content: start; min-height: 3.5rem; padding-inline: 0.75rem }
  .seabed { padding: 1rem 2.75rem 0.5rem }
  .label { display: flex; align-items: baseline; gap: 0.5rem }
}

@media (prefers-reduced-motion: reduce) {
  .ocean::before, .flakes li { animation: none }
}
