.tip { display: flex; align-items: center; gap: .75rem; padding: .5rem .5rem .5rem 1rem; border: 1px dashed var(--primary); border-radius: var(--radius) }
.tip > :global(svg) { flex: none; color: var(--primary-text) }
.tip p { flex: 1; margin: 0; overflow-wrap: anywhere }
