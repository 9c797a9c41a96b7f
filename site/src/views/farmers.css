.farmers { display: grid; gap: 10px; margin: 0; padding: 0; list-style: none; outline: none }

.farmer { position: relative; margin: 0; min-width: 0 }

.choose {
  display: grid;
  grid-template: auto auto 1fr / 100px 1fr;
  align-items: start;
  justify-items: stretch;
  gap: 1px 12px;
  width: 100%;
  height: 100%;
  min-height: 104px;
  padding: 8px;
  border: 1px solid var(--stone);
  border-radius: 14px;
  background: var(--paper);
  font-size: 0.8125rem;
  line-height: 1.35;
  text-align: start;
}

.choose:hover { border-color: var(--own-text) }
.chosen .choose { border-color: var(--own-text); box-shadow: 0 0 0 2px var(--own-text) }

.picture { grid-row: span 3; align-self: stretch; min-height: 88px }

.title { font: 1.05rem var(--font-heading) }
.title strong { color: var(--own-text) }
.crop { font-style: italic }

.need { display: flex; flex-wrap: wrap; gap: 0 8px; font-weight: 600 }
.need span { display: inline-flex; align-items: center; gap: 3px; white-space: nowrap }

.getting { display: grid; align-content: start; min-height: 2.7em }
.waiting, .share span { color: var(--muted-foreground) }
.share b { font-family: var(--font-heading); letter-spacing: 0.04em }
.verdict { color: var(--bad) }
.verdict.good { color: var(--good); font-weight: 600 }

.take-back { position: absolute; top: 4px; right: 4px }

@media (max-width: 1079px) {
  .farmers { grid-auto-flow: column; grid-auto-columns: minmax(0, 150px); justify-content: center; gap: 6px }
  .choose { grid-template: auto auto auto 1fr / minmax(0, 1fr); padding: 4px; text-align: center }
  .picture { grid-row: auto; aspect-ratio: 100 / 76; min-height: 0 }
  .need { justify-content: center }
  .take-back { top: 6px; right: 6px; border: 1px solid var(--stone-edge); border-radius: 50%; background: var(--paper) }
}

@media (max-width: 699px) {
  .farmers { grid-auto-columns: minmax(0, 100px); gap: 5px }
  .choose { padding: 3px; border-radius: 11px; font-size: 0.7rem; line-height: 1.25 }
  .title { display: grid; font-size: 0.9rem; line-height: 1.1 }
  .crop { font-size: min(0.78rem, 3.3vw) }
  .need span { white-space: normal }
  .need :global(svg), .share span { display: none }
  .share b { letter-spacing: 0; overflow-wrap: anywhere }
  .take-back { top: -5px; right: -3px; width: 26px; min-width: 0; height: 26px; min-height: 0; padding: 0 }
}

/* On a short phone, the dial and the word that's being spelled need the room. */
@media (max-width: 699px) and (max-height: 740px) {
  .picture { justify-self: center; width: min(100%, 53px) }
}
