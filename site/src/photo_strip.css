.photos { display: grid; grid-template-columns: repeat(auto-fill, minmax(9.5rem, 1fr)); gap: 0.5rem }
.photos button { position: relative; display: block; height: auto; padding: 0; border: 1px solid var(--border); border-radius: var(--radius); overflow: clip; cursor: zoom-in }
.photos img { display: block; width: 100%; aspect-ratio: 4 / 3; object-fit: cover; background: var(--muted) }
.photos small { position: absolute; inset: auto 0 0; padding: 0.125rem; background: var(--warning-soft); color: var(--warning); text-align: center }

.adding { display: flex; flex-wrap: wrap; align-items: center; gap: 0.5rem 0.75rem; padding: 0.75rem; border: 1px dashed var(--input); border-radius: var(--radius) }
.adding > :global(ul) { flex-basis: 100% }
.adding > :global(ul:empty) { display: none }

.viewer { width: min(64rem, 100vw - 1rem); max-width: none; padding: 1rem }
.viewer header { --gap: 0.25rem }
.frame { position: relative; height: 70dvh; margin-top: 0.5rem }
