@import "stet/look";

@palette { color: #14707f; gray: warm }

:root {
  --font-heading: "Iowan Old Style", "Palatino Linotype", Palatino, Georgia, "Liberation Serif", serif;
  --radius: 10px;

  --sand: light-dark(#f7edd9, #191a2b);
  --paper: light-dark(#fffaf0, #25263c);
  --stone: light-dark(#e6d2ab, #47425c);
  --stone-edge: light-dark(#bfa271, #6b6584);
  --tablet: light-dark(#fffdf8, #31324c);
  --water: #177585;
  --good: light-dark(#256b2c, #8fd694);
  --bad: light-dark(#a5381d, #ffab91);
}

h2, h3 { font-family: var(--font-heading) }
html { background: var(--sand) }
body { background: none }

/* Each farmer has a color: --own is a fill for white text, and --own-text is for text on the page. */
.color-0 { --own: #b9472c; --own-text: light-dark(#b03f25, #ff9f85) }
.color-1 { --own: #1f6fae; --own-text: light-dark(#1c66a1, #86c5f7) }
.color-2 { --own: #447c2f; --own-text: light-dark(#3b7127, #a2d88b) }
.color-3 { --own: #8c4a9f; --own-text: light-dark(#854397, #dca8ec) }
.color-4 { --own: #9c6600; --own-text: light-dark(#8c5b00, #f0c264) }

.panel { padding: 14px 16px 16px; border: 1px solid var(--stone); border-radius: 14px; background: var(--paper) }
.panel h2 { margin: 0 0 10px; font-size: 1.15rem }

@media (max-width: 699px) {
  .panel { padding: 10px }
  .panel h2 { margin-bottom: 6px; font-size: 1rem }
}

/* In high contrast, Stet's look exempts whatever is pressed or current from the theme's colors, and
   colors its text for a background that ours don't have. They follow the theme, and get a ring. */
@media (forced-colors: active) {
  [aria-pressed="true"], [aria-current] {
    forced-color-adjust: auto;
    outline: 4px solid Highlight;
    outline-offset: -2px;
    background: ButtonFace;
    color: ButtonText;
  }

  /* The focus has a ring too, which mustn't be taken for a choice. */
  :is(a, button):focus-visible { outline-style: dashed }
}
