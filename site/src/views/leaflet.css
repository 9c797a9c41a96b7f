.leaflet { width: min(46rem, 100vw - 24px); max-width: none; background: var(--paper) }
header { display: flex; align-items: center; justify-content: space-between; margin: 0 }
header + div { margin: 0 }
h2 { margin: 0; font-size: 1.5rem }
