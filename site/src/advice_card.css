/* Checked advice has a solid edge, and anything provisional has a dashed one, even in black and white. */
.advice { --tone: var(--warning); border: 1.5px dashed var(--tone); border-radius: calc(var(--radius) * 1.5); background: var(--card); overflow: clip }
.is-checked { --tone: var(--success); border-style: solid }
.is-objected { --tone: var(--destructive) }
.is-withdrawn { --tone: var(--muted-foreground) }
.is-withdrawn .written { color: var(--muted-foreground); text-decoration: line-through }

.advice > header { display: flex; flex-wrap: wrap; align-items: center; gap: 0.25rem 0.75rem; padding: 0.75rem 1.25rem; background: color-mix(in oklab, var(--tone) 9%, var(--card)) }
.verdict { font-weight: 500 }
.body { --gap: 1rem; padding: 1rem 1.25rem }
.byline, .source { display: flex; align-items: center; gap: 0.5rem; overflow-wrap: anywhere }
.byline { flex-wrap: wrap }
footer { --gap: 0.25rem }
footer:not(:has(*)) { display: none }
