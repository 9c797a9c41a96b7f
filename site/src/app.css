.page { max-width: 1500px; margin: 0 auto; padding: 0 24px 24px }

header { display: flex; align-items: center; gap: 4px; height: 56px }
h1 { margin: 0 auto 0 0; color: var(--primary-text); font-size: 1.35rem }

main {
  display: grid;
  grid-template:
    "village heading choices" auto
    "village spring choices" 1fr
    / clamp(280px, 23vw, 340px) 1fr clamp(270px, 24vw, 350px);
  gap: 10px 24px;
}

hgroup { grid-area: heading; text-align: center }
hgroup h2 { margin: 0; font-size: 1.6rem }
hgroup small { margin-inline-end: 4px; color: var(--muted-foreground); font-size: 1rem; font-style: italic; font-weight: 400 }
hgroup p { margin: 2px auto 0; max-width: 36rem; color: var(--muted-foreground); text-wrap: balance }

.village { grid-area: village }
.spring { grid-area: spring; justify-self: center; width: min(100%, max(100dvh - 200px, 420px)) }
.choices { grid-area: choices; display: grid; align-content: start; gap: 10px }
