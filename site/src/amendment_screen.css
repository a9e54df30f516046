.amendment { display: grid; grid-template-columns: 24rem minmax(0, 1fr); gap: 1.25rem 2rem; align-items: start; max-width: none }
.standing { padding-top: 1rem; border-top: 1px solid var(--border) }

/* The margin keeps a refusal clear of a phone's navigation. */
.amendment > :global(.form-error) { grid-column: -2; scroll-margin-bottom: 5rem }

@media (width < 58rem) {
  .amendment { grid-template-columns: minmax(0, 1fr) }
}
