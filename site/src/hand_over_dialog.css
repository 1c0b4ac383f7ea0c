.picker { display: grid; gap: 0.375rem }
.picker :global(input) { width: 100% }
