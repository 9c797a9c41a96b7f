.harvest { display: grid; justify-items: center; gap: 8px; text-align: center; border-color: var(--stone-edge); scroll-margin: 8px }
.harvest h2 { margin: 0; font-size: 1.35rem }
.harvest p { margin: 0 0 4px; text-wrap: balance }
.marks { display: flex; gap: 8px; scroll-margin: 8px }
.harvest .medal { font-size: 2rem }

/* A phone that's held sideways is too low for the whole panel, so the link goes by the medals. */
@media (max-height: 440px) {
  .harvest :is(h2, p) { order: 1 }
}

.medal { display: grid; flex: none; place-items: center; width: 1.7em; height: 1.7em; border-radius: 50% }
.medal.watered { background: var(--water); color: white }
.medal.finest { background: radial-gradient(circle at 35% 30%, #ffe28f, #e5a41c); color: #5c3b00 }
.medal.gleaner { background: #447c2f; color: white }
.medal :global(svg) { width: 1em; height: 1em }

@media (prefers-reduced-motion: no-preference) {
  .harvest .medal { animation: arrive 0.6s cubic-bezier(0.3, 1.8, 0.5, 1) }
}

@keyframes arrive {
  from { scale: 0.2; rotate: -60deg }
}
