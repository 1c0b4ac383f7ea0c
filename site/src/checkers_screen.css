.trade-depths { display: grid; grid-template-columns: repeat(auto-fit, minmax(8.5rem, 1fr)); gap: 0.5rem; margin-block: 0.5rem 1rem }
.trade-depths > div { display: grid; align-content: start; gap: 0.375rem; padding: 0.75rem; border: 1px solid var(--border); border-radius: var(--radius); background: var(--card) }
.trade-depths dt { font-weight: 600; color: var(--foreground) }
.trade-depths dd { margin: 0; font-size: 0.875rem; overflow-wrap: anywhere }
.names { white-space: pre-line }

dt small, .checker-name small { display: block; font-weight: 400; color: var(--muted-foreground) }

.cell { display: flex; align-items: center; justify-content: start; width: 100%; min-height: 2.25rem; color: var(--muted-foreground) }
.cell:not(:hover, :focus-visible) > :global(svg) { opacity: 0.45 }
