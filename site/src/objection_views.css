.objection, .other-objection { display: grid; justify-items: start; gap: 0.375rem; padding: 0.875rem 1rem; border-radius: var(--radius); background: var(--destructive-soft) }
h3 { display: flex; align-items: center; gap: 0.5rem; color: var(--destructive); font-family: var(--font-sans); font-size: 0.9375rem; overflow-wrap: anywhere }
.about { font-size: 0.875rem }
.objection > *, .other-objection > * { margin: 0 }

/* A warning has an edge, so that it differs from an objection in black and white too. */
.other-objection { border: 1px solid var(--warning-mark); background: var(--warning-soft) }
.other-objection h3 { color: inherit }
