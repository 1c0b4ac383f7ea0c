.entries { display: grid; gap: 0.75rem; padding: 0; list-style: none; overflow-wrap: anywhere }
.entries, .entries * { margin: 0 }
.entries > li { display: grid; gap: 0.125rem; padding-inline-start: 0.75rem; border-inline-start: 3px solid var(--destructive); break-inside: avoid }
.entries > .cleared { border-color: var(--success) }
