.name { color: var(--own-text) }

.words { display: flex; flex-wrap: wrap; gap: 7px; outline: none }

.useful { margin: 12px 0 0; padding-top: 8px; border-top: 1px solid var(--stone); color: var(--muted-foreground); font-size: 0.95rem }

/* Hundreds of words can be found, and the offers mustn't be pushed out of reach. */
.found { max-height: 10.5rem; margin: 4px -4px -4px; padding: 4px; overflow-y: auto }

.word {
  width: auto;
  padding: 7px 11px;
  border: 1px solid var(--stone-edge);
  border-radius: 8px;
  background: var(--tablet);
  box-shadow: 0 2px 0 var(--stone-edge);
  font: 700 1rem/1.3 var(--font-heading);
  letter-spacing: 0.06em;
}

.word:hover { border-color: var(--own-text) }
.word.crowded-out { border-style: dashed; background: none; box-shadow: none; color: var(--muted-foreground) }
.word.given { background: var(--own); border-color: var(--own); color: white; box-shadow: none }
.word[aria-pressed="true"] { border-color: var(--own-text); box-shadow: 0 0 0 2px var(--own-text) }

.offers { display: grid; gap: 6px }

.offer {
  display: grid;
  grid-template-columns: 5rem 1fr;
  align-items: center;
  gap: 0 8px;
  padding: 6px 10px;
  border: 1px solid var(--stone-edge);
  border-radius: 8px;
  background: var(--tablet);
  font-size: 0.875rem;
  line-height: 1.35;
  text-align: start;
}

.offer:enabled:hover { border-color: var(--own-text); box-shadow: 0 0 0 1px var(--own-text) }
.offer:disabled { background: none; border-style: dashed; opacity: 1; color: var(--muted-foreground) }
.offer.suits { background: color-mix(in srgb, var(--own) 14%, var(--tablet)); border-color: var(--own-text) }
.ends { grid-row: span 2; font: 700 1.1rem var(--font-heading) }
.offer:enabled .verdict { color: var(--bad) }
.offer.suits .verdict { color: var(--good); font-weight: 600 }

.prompt { margin: 0; padding: 10px 16px; color: var(--muted-foreground); font: italic 1.05rem var(--font-heading) }

@media (max-width: 699px) {
  .words { gap: 6px 5px }
  .word { padding: 7px 8px; font-size: 0.9rem; letter-spacing: 0.03em }
}
