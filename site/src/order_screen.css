.order { display: grid; gap: 2rem; align-items: start }
.preview { min-width: 0 }
.headline { font-size: 1.5rem; font-weight: 700 }
@media (min-width: 56rem) { .order { grid-template-columns: 22rem 1fr } }
