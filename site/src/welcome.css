.welcome { display: flex; flex-wrap: wrap; align-content: center; align-items: center; justify-content: center; gap: 2rem 4rem; min-height: 100dvh; padding: 1.5rem }
.welcome > :global(.sign-in) { margin: 0 }
.pitch { flex: 0 1 30rem }

h1 { font-size: clamp(1.75rem, 4vw, 2.25rem) }
ol { display: grid; gap: 0.375rem; margin: 0; font-size: 1.0625rem }
li { margin: 0 }

svg { width: 100%; height: auto; fill: none; stroke: var(--primary-text); stroke-width: 1.25; stroke-linejoin: round }
.skin { fill: var(--selected) }
.rib { stroke-width: 0.6 }
.canopy { fill: var(--primary-text) }
