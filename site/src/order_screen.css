.order { display: grid; gap: 2rem; align-items: start }
.preview { min-width: 0 }
.preview h2 { font-size: 1.5rem }
.whole-order { padding-top: 1rem; border-top: 1px solid var(--border) }
@media (min-width: 56rem) { .order { grid-template-columns: 22rem 1fr } }
