.group { --gap: 0.75rem; margin-top: 0.75rem }
