.dial {
  display: block;
  width: 100%;
  font-family: var(--font-heading);
  text-anchor: middle;
  user-select: none;
  touch-action: manipulation;
  -webkit-tap-highlight-color: transparent;
}

text { dominant-baseline: central }

.stone { fill: var(--stone); stroke: var(--stone-edge); stroke-width: 3 }
.channel { fill: none; stroke: var(--stone-edge); stroke-width: 30; opacity: 0.4 }

.tile { --face: #fff8e7; --ink: #40301c; cursor: pointer }
.tile.night { --face: #282d5c; --ink: #f3ecd0 }
.tile path { fill: var(--face); stroke: var(--stone); stroke-width: 2.5; transition: fill 0.25s }
.tile text { fill: var(--ink) }
.letter { font-size: 29px; font-weight: 700 }
.numeral { font: 14px var(--font-sans); opacity: 0.8 }

.tile circle { fill: none }
.tile:active circle { stroke: var(--ink); stroke-width: 2 }
.tile.owned path { fill: color-mix(in srgb, var(--own) 26%, var(--face)); stroke: #fff8e7 }
.tile.owned.night path { fill: color-mix(in srgb, var(--own) 55%, var(--face)) }
.tile.owned .letter { opacity: 0.6 }
.tile.spelled circle { fill: var(--own); stroke: #fff8e7; stroke-width: 2 }
.tile.spelled .letter { fill: white; opacity: 1 }
.tile.touched circle { fill: #f4c242; stroke: #5c3b00; stroke-width: 3 }
.tile.touched .letter { fill: #40301c; opacity: 1 }

.stream { cursor: pointer }
.stream path { fill: none }
.stream text { fill: white; font-size: 19px; font-weight: 700; letter-spacing: 0.04em }
.flow-line { stroke: var(--own); stroke-width: 30; stroke-linecap: round; stroke-dasharray: 1 2 }
.current { stroke: white; stroke-width: 2.5; stroke-linecap: round; stroke-dasharray: 20 9 3 28; opacity: 0.6 }

.water { fill: var(--water); stroke: var(--stone); stroke-width: 7 }
.pool text { fill: white }
.figure { font-size: 38px; font-weight: 700 }
.caption { font: 15px var(--font-sans) }
.ripple { fill: none; stroke: white; stroke-width: 2; opacity: 0 }

@media (prefers-reduced-motion: no-preference) {
  .flow-line { animation: pour 0.6s ease-out }
  .current { animation: run 1.4s linear infinite }
  .ripple { animation: ripple 5s ease-out infinite }
  .ripple.late { animation-delay: 2.5s }
}

@keyframes pour {
  from { stroke-dashoffset: 1 }
}

@keyframes run {
  to { stroke-dashoffset: -60 }
}

@keyframes ripple {
  from { scale: 0.1; opacity: 0.4 }
  to { scale: 1; opacity: 0 }
}
