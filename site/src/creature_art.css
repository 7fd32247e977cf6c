.portrait { flex: none; width: var(--portrait-size, 2.25rem); height: var(--portrait-size, 2.25rem); fill: var(--creature); stroke-linecap: round; stroke-linejoin: round }
.limb { fill: none; stroke: var(--creature); stroke-width: 3 }
.limb.thick { stroke-width: 6 }
.limb.body { stroke-width: 10 }
.rounded { stroke: var(--creature); stroke-width: 6 }
.detail { fill: none; stroke: #0a1826; stroke-width: 1.6 }
.dark-part { fill: #0a1826 }
.light-part { fill: #fffbe6 }
