.tips { display: grid; gap: .5rem }
.tips:not(:has(.tip)) { display: none }
.tip { display: flex; align-items: center; gap: .75rem; padding: .5rem .5rem .5rem 1rem; border: 1px dashed var(--primary); border-radius: var(--radius) }
.tip > :global(svg) { flex: none; color: var(--primary-text) }
.tip p { flex: 1; margin: 0; overflow-wrap: anywhere }

/* Here they're drawn over the timeline, so a great many mustn't hide it. */
@media screen and (min-width: 60rem) and (min-height: 48rem) {
  .tips { max-height: 30dvh; overflow-y: auto }
}
