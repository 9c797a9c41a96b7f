path { stroke-linecap: round; stroke-linejoin: round; transition: fill 0.6s, stroke 0.6s }

.stems { fill: none; stroke: color-mix(in srgb, var(--leaf) 80%, black); stroke-width: 2 }
.leaf { fill: var(--leaf) }
.fruit { fill: none; stroke: color-mix(in srgb, currentColor var(--ripeness), var(--leaf)) }
