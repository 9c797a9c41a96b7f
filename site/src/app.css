.page { max-width: 1500px; margin: 0 auto; padding: 0 24px 24px }

header { display: flex; align-items: center; gap: 4px; height: 56px }
h1 { margin: 0 auto 0 0; color: var(--primary-text); font-size: 1.35rem }

main {
  display: grid;
  grid-template:
    "village heading spelling" auto
    "village spring choices" 1fr
    / clamp(280px, 23vw, 340px) 1fr clamp(270px, 24vw, 350px);
  gap: 10px 24px;
}

hgroup { grid-area: heading; text-align: center }
hgroup h2 { margin: 0; font-size: 1.6rem }
hgroup small { margin-inline-end: 4px; color: var(--muted-foreground); font-size: 1rem; font-style: italic; font-weight: 400 }
hgroup p { margin: 2px auto 0; max-width: 36rem; color: var(--muted-foreground); text-wrap: balance }

.village { grid-area: village }
.spring { grid-area: spring; justify-self: center; width: min(100%, max(100dvh - 200px, 420px)) }
.spelling { grid-area: spelling }
.choices { grid-area: choices; display: grid; align-content: start; gap: 10px }

/* The dial shows the offer that's pointed at, so it stays in sight beside a long list of them. */
@media (min-width: 700px) and (min-height: 500px) {
  .spring { position: sticky; top: 8px; align-self: start }
}

/* On a tablet the farmers stand in a row, above the dial and the words. */
@media (max-width: 1079px) {
  main { grid-template: "heading heading" auto "village village" auto "spring spelling" auto "spring choices" 1fr / 3fr 2fr; gap: 12px 20px }
  .village { min-width: 0 }
}

@media (max-width: 699px) {
  .page { padding: 0 10px 24px }
  header { height: 48px; gap: 0 }
  h1 { font-size: 1.15rem }
  .label { position: absolute; width: 1px; height: 1px; overflow: hidden; clip-path: inset(50%) }

  main { grid-template: "heading" "village" "clock" "spelling" "tools" "choices" / minmax(0, 1fr); gap: 6px }
  hgroup h2 { font-size: 1.25rem }
  hgroup small { font-size: 0.9rem }
  hgroup p { font-size: 0.8125rem; line-height: 1.35 }

  /* The word goes right under the dial, which leaves room for it on the first screen if it can. */
  .spring { display: contents }
  .clock { grid-area: clock; justify-self: center; width: min(100%, 460px, max(100svh - 334px, 300px)) }
  .spelling { justify-self: center; width: min(100%, 460px) }
  .tools { grid-area: tools }

  /* Without this the page would get shorter at each gift, and jump under the player's finger. */
  .choices { min-height: 340px; gap: 8px }
}
