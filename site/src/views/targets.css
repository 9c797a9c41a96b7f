.targets { display: flex; justify-content: space-between; gap: 8px; margin: 0; padding: 0 4px; list-style: none }

li { display: grid; grid-template-columns: auto 1fr; align-content: start; align-items: center; gap: 0 4px; margin: 0; font-size: 0.8125rem; line-height: 1.3 }
li :global(svg) { grid-row: span 2; color: var(--muted-foreground) }
small { color: var(--muted-foreground); font-size: 0.75rem }
