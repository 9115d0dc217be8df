h1 { overflow-wrap: anywhere }
.reason { white-space: pre-line }
.facts { display: grid; grid-template-columns: auto 1fr; gap: .4rem 1.25rem; margin: 0 }
.facts dt { margin: 0; color: var(--muted-foreground); font: inherit }
.facts dd { margin: 0; color: inherit; overflow-wrap: anywhere; white-space: pre-line }

@media (width < 60rem) {
  aside { order: -1 }
}

@media print {
  .actions { display: none }
}
