.reading > h2, .reading > hgroup:has(h2) { margin-top: 1rem }
.toolbar { --gap: 0.5rem }
