.news { display: flex; flex-wrap: wrap; align-items: center; gap: .5rem 1rem; padding: .75rem 1rem; border: 1px solid var(--border); border-radius: var(--radius); background: var(--card) }
.news p { flex: 1 1 16rem; max-width: none; margin: 0 }
.news.ready { border-color: var(--success); background: color-mix(in oklab, var(--success) 10%, var(--card)); font-weight: 550 }

@media print {
  .news { display: none }
}
