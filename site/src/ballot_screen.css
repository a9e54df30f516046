@media (width < 40rem) {
  .terms-toggle { gap: .25rem; min-height: 1.75rem; margin-block: -.75rem 0 }
  .folded { display: none }
}

@media (width >= 40rem) {
  .terms-toggle { display: none }
}
