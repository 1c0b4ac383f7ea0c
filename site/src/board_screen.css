.filters { display: grid; grid-template-columns: minmax(0, 28rem) auto; justify-content: start; gap: 0.5rem }
.tally { color: var(--muted-foreground); font-variant-numeric: tabular-nums; font-weight: 400 }
