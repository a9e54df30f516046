.cover { width: 28rem; border: 0; background: none; box-shadow: none }
.cover[open] { display: grid; gap: 1rem }
.cover > .row { order: -1 }
.cover::backdrop { background: var(--background) }
