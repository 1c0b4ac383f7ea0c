.objection { display: grid; justify-items: start; gap: 0.375rem; padding: 0.875rem 1rem; border-radius: var(--radius); background: var(--destructive-soft) }
.objection h3 { display: flex; align-items: center; gap: 0.5rem; color: var(--destructive); font-family: var(--font-sans); font-size: 0.9375rem }
.about { font-size: 0.875rem }
.objection > * { margin: 0 }
