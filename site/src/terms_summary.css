blockquote { padding-inline-start: .9rem; border-inline-start: 2px solid var(--brass); font: italic 1.1rem/1.45 var(--font-heading); white-space: pre-line; color: var(--foreground) }

.terms { display: flex; flex-wrap: wrap; gap: .5rem 2.5rem }
.terms > div { display: block }
.terms dt { font-size: .82rem; color: var(--muted-foreground) }
.terms dd { font-weight: 600 }

.offer li { flex-wrap: nowrap }
.offer li > div { flex: 1; min-width: 0 }
.letter {
  display: grid;
  flex: none;
  place-items: center;
  width: 1.75rem;
  height: 1.75rem;
  border-radius: 50%;
  font-size: .85rem;
  font-weight: 700;
  color: var(--date);
  background: color-mix(in srgb, var(--date) 15%, transparent);
}
