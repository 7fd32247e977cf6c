@import "stet/look";

@palette { color: #4fd1e8; gray: cool }

/* The game is played far below the daylight, so the page is dark everywhere but on paper. */
:root {
  --background: light-dark(#fff, #061524);
  --card: light-dark(#fff, #0c2236);
  --popover: light-dark(#fff, #0c2236);
  --border: light-dark(#d5e0e8, #1f3d56);
  --input: light-dark(#6b7f8f, #7396b0);
  --muted: light-dark(#eef4f8, #12304a);
  --secondary: light-dark(#eef4f8, #12304a);
  --accent: light-dark(#eef4f8, #13314d);
  --muted-foreground: light-dark(#46596a, #a9c3d6);
  --radius: 0.75rem;
  --font-heading: "Iowan Old Style", "Palatino Linotype", Palatino, Georgia, serif;
}

body { min-height: 100dvh; background: linear-gradient(#0b3552, var(--background) 26rem) no-repeat var(--background) }

.top-bar { display: flex; align-items: center; justify-content: space-between; gap: 1rem; max-width: 72rem; margin-inline: auto; padding: 0.75rem 1rem 0 }
.top-bar nav { display: flex; align-items: center; gap: 1rem; min-width: 0; white-space: nowrap }
.top-bar a { color: inherit; text-decoration: none }
.top-bar a:hover { color: var(--primary-text) }
.top-bar .brand { display: flex; align-items: center; gap: 0.5rem; min-height: 2.25rem; font: 600 1.1rem var(--font-heading); white-space: nowrap }
.top-bar .own-name { overflow: hidden; text-overflow: ellipsis }
.top-bar + main { max-width: 72rem; margin-inline: auto; padding: 1.25rem 1rem 2rem }
main > form.card { max-width: 28rem }

@media (width < 36rem) {
  .top-bar:has(.own-name) .brand span { display: none }
}

/* A heading may have a name in it, which needn't have a space to break at. */
h1, dialog h2 { overflow-wrap: anywhere }

.sign-in { width: 100%; max-width: 24rem; margin-inline: auto }
.signed-out { visibility: hidden }
.sign-in-again { width: 26rem; border: 0; background: none; box-shadow: none }
.sign-in-again[open] { display: grid; gap: 1rem }
.sign-in-again > .row { order: -1 }
.sign-in-again::backdrop { background: var(--background) }
fieldset[name=code] { display: contents }

.with-sidebar { display: grid; grid-template-columns: minmax(0, 1fr) 19rem; gap: 1.5rem; align-items: start }

@media (width < 56rem) {
  .with-sidebar { grid-template-columns: minmax(0, 1fr) }
}

.creature-jellyfish { --creature: #f7a8dc }
.creature-anglerfish { --creature: #7fb5ff }
.creature-crab { --creature: #ff8672 }
.creature-octopus { --creature: #bd9cff }
.creature-eel { --creature: #9fe07a }
.creature-squid { --creature: #5fe3d0 }
.creature-starfish { --creature: #ffdb66 }
.creature-snail { --creature: #f0b183 }

@keyframes sink { from { opacity: 0; translate: 0 -1.5rem } }
