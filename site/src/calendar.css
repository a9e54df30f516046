.calendar { display: grid; gap: .7rem; align-content: start }
.week { display: grid; grid-template-columns: repeat(7, minmax(0, 1fr)); gap: 3px 4px }
.names { margin-bottom: -.4rem; font-size: .8rem; font-weight: 600; text-align: center; color: var(--muted-foreground) }

.day { position: relative; display: grid; border: 1px solid transparent; border-radius: var(--radius) }
.at-risk { border-color: var(--border); background: var(--card) }
.safe { color: var(--muted-foreground); background: var(--muted) }
.bumpy, .key::before { border: 1px solid var(--brass); background: repeating-linear-gradient(135deg, var(--sand) 0 5px, color-mix(in srgb, var(--brass) 16%, var(--sand)) 5px 10px) }
.bumpy small { align-self: end; padding: 0 .45rem .3rem; font-size: .68rem; line-height: 1.15; color: inherit }
.key { display: flex; gap: .5rem; align-items: center; font-size: .82rem }
.key::before { content: ""; flex: none; width: 1.5rem; height: 1.5rem; border-radius: 4px }
.date { padding: .3rem .45rem; font-size: .82rem; white-space: nowrap }

.bar {
  padding-inline: .5rem;
  overflow: hidden;
  font-size: .72rem;
  line-height: 1.1rem;
  white-space: nowrap;
  color: var(--date);
  background: color-mix(in srgb, var(--date) 15%, transparent);
}
.bar.begins { border-start-start-radius: 1rem; border-end-start-radius: 1rem }
.bar.ends { border-start-end-radius: 1rem; border-end-end-radius: 1rem }
.from-1 { grid-column-start: 1 } .to-1 { grid-column-end: 2 }
.from-2 { grid-column-start: 2 } .to-2 { grid-column-end: 3 }
.from-3 { grid-column-start: 3 } .to-3 { grid-column-end: 4 }
.from-4 { grid-column-start: 4 } .to-4 { grid-column-end: 5 }
.from-5 { grid-column-start: 5 } .to-5 { grid-column-end: 6 }
.from-6 { grid-column-start: 6 } .to-6 { grid-column-end: 7 }
.from-7 { grid-column-start: 7 } .to-7 { grid-column-end: 8 }

.gap { padding: .3rem; border-block: 1px dashed var(--border); font-size: .82rem; text-align: center; color: var(--muted-foreground) }

@media (width < 40rem) {
  .week { gap: 2px }
  .date { padding-inline: 0; font-size: .72rem; text-align: center }
  .bumpy small { padding-inline: 0; text-align: center }
}
