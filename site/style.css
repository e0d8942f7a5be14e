@import "stet/look";

@palette { color: #a32c2c; gray: warm }

:root {
  --font-sans: "Iowan Old Style", "Palatino Linotype", Palatino, Georgia, serif;
  --font-heading: var(--font-sans);
  --sea: #14587c;
  --gold: #f8c63e;
}

body {
  background: var(--sea);
}

main {
  position: relative;
  min-height: 100dvh;
  overflow: clip;
  background: radial-gradient(ellipse at 45% 40%, #2590ae, #1b7396 50%, var(--sea));
}

.sea {
  position: absolute;
  inset: 0;
}

.lever {
  position: absolute;
  right: 2rem;
  bottom: 2rem;
}
