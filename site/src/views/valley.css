.valley { position: fixed; inset: auto 0 0; z-index: -1; width: 100%; height: max(16.7vw, 130px) }
path { transition: fill 1.2s }

.far { fill: color-mix(in srgb, light-dark(#dfe8c4, #1d2b36) var(--greenness), light-dark(#f1e1c1, #1f2036)) }
.middle { fill: color-mix(in srgb, light-dark(#c2d9a0, #1f3837) var(--greenness), light-dark(#ead3a6, #26263f)) }
.near { fill: color-mix(in srgb, light-dark(#9cc57e, #22463a) var(--greenness), light-dark(#e0c28c, #2e2c48)) }
.tree { fill: color-mix(in srgb, light-dark(#6c9c5c, #2c5a45) var(--greenness), light-dark(#bdb57f, #35364f)) }

.flower { scale: 0 }
.in-flower .flower { scale: 1 }
.flower path { stroke: #4c8a45; stroke-width: 2 }
.shade-0 { fill: #de4f38 }
.shade-1 { fill: #fff8e7 }
.shade-2 { fill: #f4c242 }

@media (prefers-reduced-motion: no-preference) {
  .flower { transition: scale 0.5s cubic-bezier(0.3, 1.8, 0.5, 1) }
}
