.speller { display: flex; flex-flow: row wrap; align-items: stretch; gap: 2px 6px; outline: none; container-type: inline-size }

input {
  flex: 1 1 0;
  min-width: 0;
  border-color: var(--stone-edge);
  background: var(--tablet);
  font: 700 1.1rem var(--font-heading);
  letter-spacing: 0.08em;
  text-transform: uppercase;
}

input::placeholder { font: italic 1rem var(--font-heading); letter-spacing: 0; text-transform: none }

.rub-out { border: 1px solid var(--stone-edge); background: var(--paper) }

/* The reply's line is always there, so that nothing moves when it comes. */
.reply { flex-basis: 100%; min-height: 1.4em; padding-inline: 4px; font-size: 0.875rem; line-height: 1.4; overflow-wrap: anywhere }

/* In a narrow column, three buttons beside the field would leave no room for the word. */
@container (width < 300px) {
  input { flex-basis: 100%; margin-bottom: 4px }
  .primary { flex-grow: 1 }
}
