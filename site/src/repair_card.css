/* A repair in doubt has a heavy edge, so that it stands out in black and white too. */
.repair { --tint: var(--muted); border: 1px solid var(--border); border-radius: calc(var(--radius) * 1.5); background: var(--card); overflow: clip; overflow-wrap: anywhere; scroll-margin-top: 5rem }
.in-doubt { --tint: var(--destructive-soft); border: 2.5px solid var(--destructive) }

.repair > header { display: flex; flex-wrap: wrap; align-items: center; gap: 0.25rem 0.5rem; margin: 0; padding: 0.75rem 1.25rem; background: var(--tint); break-after: avoid }
.repair > header :global(.badge) { border: 1px solid; font-weight: 700 }
.started { margin: 0; font-weight: 500 }
.repairer { margin: 0; margin-inline-start: auto; font-weight: 700 }
.body { --gap: 1.25rem; margin: 0; padding: 1rem 1.25rem }

.part, .part > ul, .handovers, .handovers > li { display: grid; gap: 0.375rem }
.part, .part * { margin: 0 }
.part > ul, .handovers { padding: 0; list-style: none }
h3 { display: flex; align-items: center; gap: 0.5rem; font-family: var(--font-sans); font-size: 0.9375rem; break-after: avoid }

.doubt { padding: 0.875rem 1rem; border-radius: var(--radius); background: var(--destructive-soft) }
.doubt h3 { color: var(--destructive) }
.remaining > li { display: flex; flex-wrap: wrap; align-items: center; justify-content: space-between; gap: 0.25rem 1rem }

.handovers { gap: 0.75rem }
.handovers > li { gap: 0.125rem; padding-inline-start: 0.75rem; border-inline-start: 3px solid var(--input); break-inside: avoid }
