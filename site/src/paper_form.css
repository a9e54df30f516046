.add { display: grid; grid-template: auto 1fr / 1fr; gap: 0; justify-items: start; width: 100%; min-height: 3.9rem; padding: .3rem .45rem; border-radius: inherit; text-align: start; touch-action: manipulation }
.add:enabled:hover { box-shadow: 0 0 0 2px var(--primary) }
.add:disabled { opacity: 1; color: inherit }
.add.marked { color: var(--primary-foreground); background: var(--primary) }
.closed-day { display: grid; align-content: start; padding: .3rem .45rem 0 }
.date { font-size: .82rem; white-space: nowrap }
.points { align-self: end; font-size: 1.35rem; font-weight: 700; line-height: 1.2 }

.take {
  position: absolute;
  inset: auto .3rem .3rem auto;
  display: grid;
  place-items: center;
  width: 1.6rem;
  height: 1.6rem;
  min-height: 0;
  border-radius: 1rem;
  color: var(--primary-foreground);
  background: color-mix(in srgb, currentColor 20%, transparent);
  touch-action: manipulation;
}
.take:hover { background: color-mix(in srgb, currentColor 40%, transparent) }

.regulars { font-size: .9rem }
.regulars > button { border: 1px solid; font-weight: 600; color: var(--primary-text); background: var(--card) }
.weekdays { --gap: .25rem }
.weekdays [aria-pressed="true"] { color: var(--primary-foreground); background: var(--primary) }

.panel { position: sticky; top: calc(var(--look-bars) + .5rem); display: grid; gap: 1rem }
.panel .stack { --gap: .5rem; font-size: .94rem }
.purse { display: grid; gap: .7rem; border-color: var(--primary) }
.purse progress { display: block; width: 100% }
.purse .status { font-size: .82rem; white-space: normal }
.left b { font: 700 2.2rem/1.2 var(--font-heading) }
.carried { display: block; margin-top: .4rem; font-size: .82rem; color: var(--brass) }

/* These share one space, so that a warning can't move Save from under a finger. */
.one-of { display: grid }
.one-of > * { grid-area: 1 / 1 }
.unseen { visibility: hidden }

/* The form gets the focus when the row that had it goes. */
form:focus { outline: none }

.marks { display: grid; gap: .35rem; padding: 0 }
.marks li { display: grid; grid-template-columns: 1fr 5rem auto; gap: .4rem; align-items: center; margin: 0 }

/* On a narrow screen the panel follows the calendar, so the purse stays in view at the foot. The
   form's margin has it end the page at that same height, so that it can't jump when a row goes. */
@media (width < 58rem) {
  form.with-panel { display: flex; flex-direction: column; align-items: stretch; gap: 1rem; margin-bottom: -2.5rem }
  .panel { display: contents }
  .purse { position: sticky; order: 1; bottom: .5rem; grid-template-columns: 1fr auto; gap: .3rem 1rem; align-items: center; padding: .6rem .9rem; box-shadow: 0 2px 16px #0003 }
  .purse .status { grid-column: 1 / -1 }
  form > :global(.form-error) { scroll-margin-bottom: 12rem }
  .left { font-size: .9rem }
  .left b { font-size: 1.4rem }
}

/* The navigation is at the foot too. */
@media (width < 48rem) {
  .purse { bottom: 4rem }
}

@media (width < 40rem) {
  /* What isn't needed for the first press follows the calendar, so that its first week is in view. */
  .question { display: contents }
  .question > * { margin: 0 }
  .question h2 { margin-bottom: -.9rem; font-size: 1.05rem }
  .legend, .regulars { order: 1 }

  .add { min-height: 4.6rem; padding-inline: 0; justify-items: center }
  .closed-day { padding-inline: 0; justify-items: center }
  .date { font-size: .72rem }
  .points { align-self: start; font-size: 1.1rem }
  .take { inset: auto .2rem .2rem; width: auto; height: 1.5rem; border-radius: 4px }
  .weekdays { display: grid; grid-template-columns: repeat(7, 1fr); gap: 2px; width: 100% }
  .weekdays button { padding-inline: 0 }
  .purse { column-gap: .5rem }
  .carried { font-size: .72rem }
}
