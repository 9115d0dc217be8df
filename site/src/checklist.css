.checklist, .checklist > li, .details { grid-template-columns: minmax(0, 1fr) }
.checklist { display: grid; gap: .25rem; margin: 0; padding: 0; list-style: none }
.checklist > li { display: grid; gap: .4rem; padding: .5rem .75rem; border: 1px solid transparent; border-radius: var(--radius) }
.checklist > li:hover { background: var(--muted) }
.checklist > li.ticked { border-color: var(--border); background: var(--card) }
.checklist label { cursor: pointer }
.details { display: grid; gap: .4rem; padding: 0 0 .25rem 1.5rem }
.fields { display: flex; align-items: center; justify-content: space-between; gap: .35rem }
.fields > :global(input) { flex: 1 1 0; min-width: 0 }
.fields > :global(input[type=date]) { flex-basis: 3rem }
.again { display: flex; align-items: center; gap: .25rem; justify-self: start; color: var(--muted-foreground); font-size: .8rem; font-weight: 400; text-decoration: none }
.again:hover { color: var(--primary-text) }
