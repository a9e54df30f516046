.editor { display: grid; grid-template-columns: 24rem minmax(0, 1fr); gap: 2rem; align-items: start; max-width: none }
.start-date { display: flex; gap: .25rem }
.start-date > div { flex: 1 }
.start-date input { width: 100% }
fieldset > button { justify-self: start }

@media (width < 58rem) {
  .editor { grid-template-columns: minmax(0, 1fr) }
}
