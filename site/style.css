@import "stet/look";

@palette { color: #1f5c3d; gray: warm }

:root {
  --font-heading: "Iowan Old Style", "Palatino Linotype", Palatino, Georgia, "Liberation Serif", serif;
  --font-size: 16px;
  --radius: 6px;

  --baize: #17402c;
  --cream: #f6f0dd;
  --brass: light-dark(#80601a, #dcbd72);
  --sand: light-dark(#f7ecd0, #3d331c);
}

h1 { font-size: clamp(1.6rem, 4vw, 2.2rem) }
h2 { font-size: 1.3rem }
.brand { font-family: var(--font-heading); font-size: 1.15rem }
.short-form { max-width: 28rem }
.row-buttons { display: flex; justify-content: end; gap: .25rem }
.empty h1 { font-size: 1.6rem; color: var(--foreground) }

.signed-out { visibility: hidden }
