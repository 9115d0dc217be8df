.planner { display: grid; gap: 2rem 2.5rem; align-items: start; grid-template-columns: minmax(0, 1fr) }
.planner > section { margin: 0; scroll-margin-top: 4.5rem }
.in-hand { margin-top: 1.5rem }
.placeholder { border: 1px dashed var(--border); border-radius: var(--radius) }

/* On a narrow screen the copies are far below, so their total follows the couple down the checklist. */
.running-total { position: sticky; bottom: 4.5rem; justify-self: center; align-self: center; box-shadow: 0 2px 12px #0004 }
.running-total span { display: grid; padding-block: .25rem; line-height: 1.25 }
.running-total small { color: inherit; font-weight: 400 }

/* It could be over any field, so it stays at the end while one is being filled in. */
.ticking:has(:global(input:focus:not([type=checkbox]))) .running-total { position: static }

@media screen and (min-width: 60rem) {
  .planner { grid-template-columns: 24rem minmax(0, 1fr) }

  /* The copies stay in view while the couple works down the checklist. */
  .planner > .answer { position: sticky; top: 4.5rem; max-height: calc(100dvh - 5.5rem); overflow-y: auto }
  .running-total { display: none }
  .checkout { padding: .5rem .25rem .25rem }
}

/* The tips are in here with the total, which would otherwise be drawn over them. They only follow
   the couple in a tall window, and always leave 18rem of the timeline, which holds any errand. */
@media screen and (min-width: 60rem) and (min-height: 48rem) {
  .checkout { position: sticky; bottom: 0; max-height: calc(100dvh - 5.5rem - 18rem); overflow-y: auto; background: var(--background) }
  .checkout, .checkout > :global(*) { flex: none }
}

/* With nothing to order, it's the plan that's printed. */
@media print {
  .covered > .questions { display: none }
}
