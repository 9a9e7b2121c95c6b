.meter { height: .4rem; margin-block: .25rem; overflow: hidden; border-radius: 1rem; background: var(--muted) }
.meter > div { height: 100%; transition: width .3s }
