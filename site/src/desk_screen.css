.stats { grid-template-columns: repeat(3, 1fr) }
.stats > div { display: grid; align-content: space-between }
.needed { display: inline-flex; flex-wrap: wrap; align-items: center; gap: .1rem .5rem }

@media (max-width: 40rem) {
  .search, .search :global(input) { width: 100%; max-width: none }

  /* The trays don't fit on one line, and nothing would show that they scroll. */
  .trays :global([role=tablist]) { flex-wrap: wrap; row-gap: 0 }
}
