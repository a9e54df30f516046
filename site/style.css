@import "stet/look";

@palette { color: #1f5c3d; gray: warm }

:root {
  --font-heading: "Iowan Old Style", "Palatino Linotype", Palatino, Georgia, "Liberation Serif", serif;
  --font-size: 16px;
  --radius: 6px;

  --baize: #17402c;
  --cream: #f6f0dd;
  --brass: light-dark(#80601a, #dcbd72);
  --sand: light-dark(#f7ecd0, #3d331c);
}

h1 { font-size: clamp(1.6rem, 4vw, 2.2rem) }
h2 { font-size: 1.4rem }
h1, h2 { font-family: var(--font-heading); letter-spacing: -.01em }
main.flow > section { margin-top: 0; padding-top: 1.25rem; border-top: 1px solid var(--border) }
.brand { font-family: var(--font-heading); font-size: 1.15rem }
.brand { min-width: 0 }
.brand span { max-width: min(18rem, 46vw); overflow: hidden; text-overflow: ellipsis; white-space: nowrap }
@media (width < 40rem) {
  .brand { font-size: 1rem }
  main.flow > section { padding-top: .5rem }
}
@media (48rem <= width < 64rem) {
  .shell > header nav svg { display: none }
}

.row-link { font-weight: 600; color: var(--primary-text) }
.table-sort small { display: none }  /* a heading's place in a sort by several columns */
.short-form { max-width: 28rem }
.row-buttons { display: flex; justify-content: end; gap: .25rem }
.empty { gap: .75rem }
main.flow > h1 { margin-top: 0 }
.stats { margin-block: 1rem }
.empty h1 { font-size: 1.6rem; color: var(--foreground) }

.sample-banner { padding: .4rem .5rem .4rem 1rem; border-radius: var(--radius); font-size: .9rem; background: var(--sand) }
.sample-banner button { background: var(--card) }
.concealed { visibility: hidden }

/* Each date on offer keeps its color wherever it's drawn. */
.date-0 { --date: light-dark(#1d5c96, #8fc1ee) }
.date-1 { --date: light-dark(#a0431c, #f0a483) }
.date-2 { --date: light-dark(#6d3f9b, #c9a6ee) }
.date-3 { --date: light-dark(#0d6a68, #74d0cb) }
.date-4 { --date: light-dark(#a02a5c, #f09bbf) }
.date-5 { --date: light-dark(#5c6410, #c6cf6e) }

/* A calendar, and a narrower panel beside it. */
.with-panel { display: grid; grid-template-columns: minmax(0, 1fr) 21rem; gap: 2rem; align-items: start; max-width: none }
.with-panel > .form-error { grid-column: 1 / -1 }
@media (width < 58rem) {
  .with-panel { grid-template-columns: minmax(0, 1fr) }
}

.eyebrow { font-size: .78rem; font-weight: 600; letter-spacing: .09em; text-transform: uppercase; color: var(--brass) }
h1, h2, p, blockquote { overflow-wrap: anywhere }
.eyebrow svg { display: inline; vertical-align: -.15em }

@media print {
  .with-panel { display: block }
  .screen-only, .shell > header { display: none }
}
