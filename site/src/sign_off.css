.slots { display: grid; grid-template-columns: repeat(auto-fill, minmax(14rem, 1fr)); gap: 0.75rem; margin: 0; padding: 0; list-style: none }
.slot { display: flex; flex-direction: column; align-items: start; gap: 0.625rem; padding: 0.75rem; border: 1px dashed var(--input); border-radius: var(--radius); overflow-wrap: anywhere }
.covered { border: 1px solid var(--border) }

h3 { font-family: var(--font-sans); font-size: 0.9375rem }
h3 small { margin-inline-start: 0.5rem; font-weight: 400; color: var(--muted-foreground) }
.candidates, .link { font-size: 0.875rem }

/* A signature looks like an inspector's rubber stamp. */
.stamp { display: grid; padding: 0.25rem 0.875rem; border: 3px double; border-radius: 4px; color: var(--primary-text); text-align: center; rotate: -1.5deg }
.stamp:nth-of-type(even), .slot:nth-child(even) .stamp { rotate: 1deg }
.stamp strong { font: italic 700 1.125rem var(--font-heading) }
.stamp small { color: inherit; font-size: 0.6875rem; letter-spacing: 0.08em; text-transform: uppercase }
.void { color: var(--muted-foreground) }
.void strong { text-decoration: line-through }
.slot > * { margin: 0 }
