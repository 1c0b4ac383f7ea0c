.thread { --gap: 1.25rem; width: 100%; max-width: 52rem; margin-inline: auto }
.thread > h2, .thread > hgroup:has(h2) { margin-top: 1rem }
.toolbar { --gap: 0.5rem }
