.welcome { display: grid; grid-template-columns: 1fr 1fr; align-items: center; min-height: 100dvh }

/* The stripes are a mown fairway's. */
.pitch {
  display: grid;
  align-self: stretch;
  align-content: center;
  gap: 1.25rem;
  padding: clamp(1.5rem, 6vw, 6rem);
  color: var(--cream);
  background: repeating-linear-gradient(115deg, #fff0 0 5rem, #ffffff0a 5rem 10rem) var(--baize);
}
.pitch :global(svg) { width: 3rem; height: 3rem; color: #dcbd72 }
.pitch h1 { margin: 0; font-size: clamp(2rem, 4vw, 3.25rem); line-height: 1.05; color: inherit }
.pitch p { font: italic 1.3rem var(--font-heading) }
.pitch ol { display: grid; gap: .6rem; max-width: 32rem; padding-inline-start: 1.25rem; list-style: decimal }
.pitch ::marker { color: #dcbd72 }

.sign-in { width: min(24rem, 100% - 2rem); margin: 1.5rem auto }
fieldset[name=code] { display: contents }

@media (width < 48rem) {
  .welcome { grid-template-columns: 1fr; align-content: start }
}
