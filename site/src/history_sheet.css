.history { width: min(36rem, 100vw); max-width: none }

.timeline { margin: 1rem 0 0; padding: 0; list-style: none }
.timeline > li { position: relative; display: grid; gap: 0.25rem; margin: 0 0 0 0.375rem; padding: 0 0 1.25rem 1.25rem; border-left: 2px solid var(--border) }
.timeline > li:last-child { border-color: transparent }
.timeline > li::before { content: ""; position: absolute; left: -0.4375rem; top: 0.3rem; width: 0.75rem; height: 0.75rem; border-radius: 50%; background: var(--primary) }
.timeline > li > * { margin: 0 }

blockquote { padding: 0.5rem 0.75rem; border: 0; border-radius: var(--radius); background: var(--muted); color: inherit; font-style: normal }
