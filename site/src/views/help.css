p, ul { margin: 10px 0; font-size: 0.95rem }
li + li { margin-top: 4px }
h3 { margin: 16px 0 6px; font-size: 1.05rem }
.prize { display: flex; align-items: center; gap: 10px; margin: 6px 0 }

figure { margin: 14px 0; text-align: center }
figcaption { margin-top: 4px; color: var(--muted-foreground) }
svg { display: block; width: min(100%, 420px); margin: auto }
path { stroke: #1f6fae; stroke-width: 11; stroke-linecap: round }
rect { fill: #f3e6ca }
circle { fill: none }
text { fill: #40301c; font: 700 21px var(--font-heading); text-anchor: middle; dominant-baseline: central }
.claimed rect { fill: #c5d4d8 }
.spelled circle { fill: #1f6fae }
.spelled text { fill: white }
