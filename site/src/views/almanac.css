h3 { margin: 16px 0 8px; font-size: 1.05rem }

.days { display: grid; grid-template-columns: repeat(auto-fill, minmax(140px, 1fr)); gap: 8px }

.day {
  position: relative;
  display: grid;
  align-content: start;
  padding: 8px 10px;
  border: 1px solid var(--stone-edge);
  border-radius: 10px;
  background: var(--tablet);
  color: inherit;
  text-decoration: none;
}

.day:hover { border-color: var(--primary-text) }
.day[aria-current] { border-color: var(--primary-text); box-shadow: 0 0 0 1px var(--primary-text) }
.day small { color: var(--muted-foreground) }
.won { position: absolute; top: 5px; right: 6px; display: flex; gap: 2px; font-size: 0.8rem }
.title { font: 700 1rem/1.25 var(--font-heading) }
