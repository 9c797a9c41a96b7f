.page { padding-bottom: 24px }

header { display: flex; align-items: center; gap: 4px; height: 56px }
h1 { margin: 0 auto 0 0; color: var(--primary-text); font-size: 1.35rem }

main {
  display: grid;
  grid-template:
    "village heading spelling" auto
    "village spring choices" 1fr
    / clamp(280px, 23vw, 340px) 1fr clamp(270px, 24vw, 350px);
  gap: 10px 24px;
}

hgroup { grid-area: heading; text-align: center }
hgroup h2 { margin: 0; font-size: 1.6rem }
hgroup small { margin-inline-end: 4px; color: var(--muted-foreground); font-size: 1rem; font-style: italic; font-weight: 400 }
hgroup p { margin: 2px auto 0; max-width: 36rem; color: var(--muted-foreground); text-wrap: balance }

.village { grid-area: village }
.spring-column { grid-area: spring }
.spring { margin-inline: auto; width: min(100%, max(100dvh - 200px, 420px)) }
.spelling { grid-area: spelling }
.choices { grid-area: choices; display: grid; align-content: start; gap: 10px }

/* Undo, Redo and Clear stay under the pointer. scrolling.stet sets the room above and below for
   that, and the page is placed by the window's whole width, so that a scrollbar moves nothing. */
@media not all and (max-width: 699px) {
  .page {
    --width: min(100vw - 48px, 1452px);
    display: grid;
    grid-template: auto 1fr / minmax(0, 1fr);
    width: var(--width);
    min-height: calc(100dvh + var(--room-below));
    margin-inline-start: calc((100vw - var(--width)) / 2);
  }

  .spring-column { padding-top: var(--room-above) }
}

/* The dial shows the offer that's pointed at, so it stays in sight beside a long list of them. */
@media (min-width: 700px) and (min-height: 500px) {
  .spring { position: sticky; top: 8px }
}

/* On a tablet the farmers stand in a row, above the dial and the words. */
@media (max-width: 1079px) {
  main { grid-template: "heading heading" auto "village village" auto "spring spelling" auto "spring choices" 1fr / 3fr 2fr; gap: 12px 20px }
  .village { min-width: 0 }
}

@media (max-width: 699px) {
  .page { padding-inline: 10px }
  header { height: 48px; gap: 0 }
  h1 { font-size: 1.15rem }
  .label { position: absolute; width: 1px; height: 1px; overflow: hidden; clip-path: inset(50%) }

  main { grid-template: "heading" "village" "clock" "spelling" "tools" "choices" / minmax(0, 1fr); gap: 6px }
  hgroup h2 { font-size: 1.25rem }
  hgroup small { font-size: 0.9rem }
  hgroup p { font-size: 0.8125rem; line-height: 1.35 }

  /* The word goes right under the dial, which leaves room for it on the first screen if it can. */
  .spring-column, .spring { display: contents }
  .clock { grid-area: clock; justify-self: center; width: min(100%, 460px, max(100svh - 334px, 300px)) }
  .spelling { justify-self: center; width: min(100%, 460px) }
  .tools { grid-area: tools }

  /* Without this the page would get shorter at each gift, and jump under the player's finger. */
  .choices { min-height: 340px; gap: 8px }
}
