/* Checked advice has a solid edge, and anything provisional has a dashed one, even in black and white. */
.advice { --tone: var(--warning-mark); --tint: var(--warning-soft); border: 1.5px dashed var(--tone); border-radius: calc(var(--radius) * 1.5); background: var(--card); overflow: clip; scroll-margin-top: 5rem; break-inside: avoid }
.is-checked { --tone: var(--success); --tint: var(--success-soft); border-style: solid }
.is-objected { --tone: var(--destructive); --tint: var(--destructive-soft) }
.is-withdrawn { --tone: var(--input); --tint: var(--muted) }
.is-withdrawn .written { color: var(--muted-foreground); text-decoration: line-through }

.advice > header { display: flex; flex-wrap: wrap; align-items: center; gap: 0.25rem 0.75rem; margin: 0; padding: 0.75rem 1.25rem; background: var(--tint) }
.advice > header :global(.badge) { border: 1px solid; font-weight: 700 }
.verdict { font-weight: 500 }
.body { --gap: 1rem; margin: 0; padding: 1rem 1.25rem }
.byline, .source { display: flex; align-items: center; gap: 0.5rem; overflow-wrap: anywhere }
.byline { flex-wrap: wrap }
footer { --gap: 0.25rem }
.repairs { --gap: 0.5rem }
.repairs > h3 { margin: 0; font-family: var(--font-sans); font-size: 0.9375rem }
