.plot { display: block; width: 100%; height: 100%; border-radius: 9px; --leaf: #8a9c58; --ripeness: 80% }
.plot * { transition: fill 0.6s, opacity 0.6s, transform 0.6s }

.air { fill: #f6ead0 }
.hill { fill: #ead6ab }
.soil { fill: #cfa970 }
.glare { fill: #f5872e; opacity: 0 }
.cracks { fill: none; stroke: #8a6236; stroke-width: 1.2; opacity: 0 }
.furrow { fill: none; stroke: #6cc5dc; stroke-width: 4; opacity: 0 }
.flood { fill: #3a9ac0; opacity: 0.72; transform: translateY(44px) }
.plant { transform: scale(0.78) }

.thriving { --leaf: #4c9a45; --ripeness: 100% }
.thriving .air { fill: #d2ecf0 }
.thriving .hill { fill: #b9d99a }
.thriving .soil { fill: #7d5634 }
.thriving .furrow { opacity: 1 }
.thriving .plant { transform: scale(1.1) }

.dry, .scorched { --leaf: #a9843f; --ripeness: 25% }
.dry .cracks, .scorched .cracks, .scorched .glare { opacity: 1 }
.dry .plant, .scorched .plant { transform: scale(0.8, 0.62) skewX(-22deg) }
.scorched .air { fill: #fbd29a }

.flooded .air { fill: #ccd6dc }
.flooded .hill { fill: #aebbb4 }
.flooded .flood { transform: none }
.flooded .plant { transform: scale(0.85) rotate(14deg) }

@media (prefers-reduced-motion: no-preference) {
  .thriving .plant { animation: sway 2.6s ease-in-out infinite alternate }
  .flooded .flood { animation: lap 3s linear infinite }
}

@keyframes sway {
  from { rotate: -2.5deg }
  to { rotate: 2.5deg }
}

@keyframes lap {
  to { translate: -50px }
}
