.toolbar { display: flex; flex-wrap: wrap; justify-content: center; gap: 6px; margin-top: 12px }
button { border: 1px solid var(--stone-edge); background: var(--paper) }
button:enabled:hover { border-color: var(--primary-text) }
button:disabled { opacity: 1; color: color-mix(in srgb, var(--foreground) 40%, var(--paper)) }

@media (max-width: 699px) {
  .toolbar { gap: 4px; margin-top: 0 }
  button { gap: 4px; padding-inline: 6px }
}
