@import "stet/look";

@palette { color: #14707f; gray: warm }

:root {
  --font-heading: "Iowan Old Style", "Palatino Linotype", Palatino, Georgia, "Liberation Serif", serif;
  --radius: 10px;

  --sand: light-dark(#f7edd9, #191a2b);
  --paper: light-dark(#fffaf0, #25263c);
  --stone: light-dark(#e6d2ab, #565068);
  --stone-edge: light-dark(#bfa271, #37344b);
  --water: #177585;
}

body { background: var(--sand) }
