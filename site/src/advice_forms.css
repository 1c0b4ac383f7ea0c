.trade-boxes { display: grid; grid-template-columns: repeat(auto-fill, minmax(9.25rem, 1fr)); gap: 0.5rem }
.trade-boxes label { padding: 0.5rem 0.75rem; border: 1px solid var(--border); border-radius: var(--radius); cursor: pointer }
.trade-boxes label:has(:checked) { border-color: var(--primary); background: color-mix(in oklab, var(--primary) 9%, transparent) }
