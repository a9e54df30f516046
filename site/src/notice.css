.notice {
  display: grid;
  grid-template-columns: minmax(0, 1fr);
  gap: 1rem;
  padding: clamp(1.75rem, 5vw, 3.5rem);
  border: 1px solid #d9cfb2;
  outline: 3px double #b79b55;
  outline-offset: -12px;
  font: 1.08rem/1.5 var(--font-heading);
  color: #23271f;
  background: #fffcf2;
  box-shadow: 0 6px 24px #0000001a;
}
.notice > *, .notice > header > * { margin: 0 }
.notice > header { display: grid; justify-items: center; gap: .4rem; padding-bottom: 1.1rem; border-bottom: 1px solid #d9cfb2; text-align: center }
.notice > footer { display: flex; flex-wrap: wrap; justify-content: space-between; gap: .25rem 1rem; padding-top: 1rem; border-top: 1px solid #d9cfb2 }

.crest { display: grid; place-items: center; width: 3.4rem; height: 3.4rem; border: 3px double; border-radius: 50%; color: var(--baize) }
.crest :global(svg) { width: 1.7rem; height: 1.7rem }
.club-name { min-height: 1lh; font-size: 1.25rem; letter-spacing: .04em; color: var(--baize) }
.centered { text-align: center; text-wrap: balance }
.chosen { font-size: clamp(1.45rem, 4vw, 2.1rem); font-weight: 700; line-height: 1.2; text-align: center; color: var(--baize) }

.amendments, .declared { display: grid; grid-template-columns: minmax(0, 1fr); gap: .6rem; padding-top: 1rem; border-top: 1px solid #d9cfb2 }
.notice h2 { font-size: 1.1rem; font-variant: small-caps; letter-spacing: .04em; color: var(--brass); break-after: avoid }
.amendments ol { margin: 0 }
.amendments li { margin: 0; break-inside: avoid }
.amendments li + li { margin-top: .6rem }
.amendments li:last-child .plan { font-weight: 700 }
.amendments p, .declared > * { margin: 0 }
.posted, .credits { font-size: .9em }
.reason { font-style: italic; white-space: pre-line }

/* The old result is smaller, and has none of the green that marks what stands. */
.declared { --baize: #55594f; font-size: .92em; color: #55594f }

.costs { --border: #d9cfb2 }
.costs :global(table) { font-size: 1rem }
.costs :global(:is(table, tr, th, td)) { background: none }
.winner { font-weight: 700; color: var(--baize) }
.winner small { display: inline; margin-inline-start: .3rem; font-size: 1em; font-variant: small-caps; color: var(--brass) }
.cost { display: flex; align-items: center; justify-content: end; gap: .6rem }
.figure { min-width: 2.5rem }
.track { width: 11rem; height: auto; fill: #cdbb8b }
.winner .track { fill: var(--baize) }

@media (width < 40rem) {
  .notice { font-size: 1rem }
  .track { display: none }
  .winner small { display: block; margin: 0 }
  .costs :global(table) { font-size: .85rem }
}

@media print {
  .notice { box-shadow: none }
}
