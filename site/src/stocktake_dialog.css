.instructions { display: grid; gap: .25rem; margin: 0; padding-inline-start: 1.25rem; list-style: disc }
.sizes { display: grid; grid-template-columns: repeat(auto-fill, minmax(7rem, 1fr)); gap: 1rem; align-items: start }
.sizes :global(input) { width: 100%; min-width: 0 }
