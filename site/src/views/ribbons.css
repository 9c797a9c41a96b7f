.ribbon { cursor: pointer }
path { fill: none; stroke-linecap: round }
text { fill: #40301c; font-weight: 700; dominant-baseline: central }

.edge { stroke: var(--own) }
.cloth { stroke: #fff8e7 }

.suits .edge { stroke: #fff8e7 }
.suits .cloth { stroke: var(--own) }
.suits text { fill: white }

.pointed { filter: drop-shadow(0 0 5px #fff3c9) drop-shadow(0 0 2px #fff3c9) }

.refused { cursor: not-allowed; opacity: 0.7; filter: none }
.refused .edge { stroke: #8d8a93 }
.refused .cloth { stroke: #cfccd2 }
.refused text { fill: #4b4852 }
