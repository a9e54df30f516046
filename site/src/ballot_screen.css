/* The look stretches a link in a stack, but not a button. */
.beside-notice > button { width: 100% }

@media (width < 40rem) {
  .terms-toggle { gap: .25rem; min-height: 1.75rem; margin-block: -.75rem 0 }
  .folded { display: none }
}

@media (width >= 40rem) {
  .terms-toggle { display: none }
}
