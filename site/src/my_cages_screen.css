.next-boat { display: flex; gap: 1.25rem; align-items: center; padding: 1.25rem 1.5rem; border-radius: var(--radius); background: color-mix(in srgb, var(--primary) 10%, var(--background)) }
.next-boat > :global(svg) { width: 2.5rem; height: 2.5rem; flex: none; color: var(--primary-text) }
.next-boat strong, .next-boat :global(.sack-list) { font-size: clamp(1.15rem, 2.5vw, 1.4rem) }
.next-boat p { margin: 0 0 .25rem; overflow-wrap: anywhere }

.cages { display: grid; grid-template-columns: repeat(auto-fill, minmax(min(21rem, 100%), 1fr)); gap: 1rem; padding: 0; list-style: none }
.cage { display: flex; flex-direction: column; margin: 0 }
.actions { margin-top: auto }
.cage h2 { font-size: 1.25rem; overflow-wrap: anywhere }
.cage h2 a { color: inherit; text-decoration: none }
.cage dl { display: grid; grid-template-columns: auto 1fr; gap: .5rem 1rem; align-items: baseline; margin: 0 }
.cage dt { color: var(--muted-foreground) }
.cage dt small { display: block }
.cage dd { margin: 0; text-align: end }
.next, .next :global(.sack-list) { display: grid; gap: .25rem; justify-items: end }

.growth { display: flex; gap: 2px }
.growth span { flex: 1; height: .6rem; border-radius: 2px }
.growth .ahead { opacity: .25 }
