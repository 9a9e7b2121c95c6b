.editor { max-width: 40rem }
.stages { display: grid; gap: .5rem }
.stage { display: grid; grid-template-columns: repeat(3, minmax(0, 1fr)) 2.5rem; gap: .5rem; align-items: start }
.stage input { width: 100%; min-width: 0 }
.titles { align-items: end; font-weight: 500 }
